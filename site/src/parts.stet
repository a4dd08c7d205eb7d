// Small views that several panels share.
import icons { Icon }
import ./rules/headlines { Headline }
import ./rules/revision { Revision, Weight }
import ./rules/weather { Hazard, Level }
import ./words/clock
import ./words/phrases

pub view HazardIcon(hazard: Hazard) {
  <Icon name={if hazard == :wind { icons.wind } else { icons.snowflake }}/>
}

// A hazard's sign, in the color of a level.
pub view Sign(hazard: Hazard, level: Level) {
  <span class="sign" data-level={level.name}><HazardIcon hazard={hazard}/></span>
}

// A message that leaves some warning standing mustn't look like an all-clear.
pub view HeadlineBadge(headline: Headline, weight: Weight, leaves_some: Bool = false) {
  <span class="headline" data-headline={headline.name} data-weight={weight.name}>
    if headline == :cancelled and leaves_some { "Partly cancelled" } else { {headline.label} }
  </span>
}

pub view Shifts(revision: Revision) {
  <ul class="shifts">
    for shift in revision.shifts() key shift.from {
      <li>
        <i data-level={shift.before.name}></i>
        <i data-level={shift.after.name}></i>
        <b>{phrases.movement(shift.before, shift.after)}</b>
        " "
        <span>{clock.short_span(shift.from, shift.to)}</span>
      </li>
    }
  </ul>
}
