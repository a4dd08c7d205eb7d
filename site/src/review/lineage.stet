// Draws which issued warnings became which drafted ones, and how their wording differs.
import extra/diff_view
import extra/prose_diff
import ../rules/changes { Change }
import ../rules/lineage_lines { has_line }
import ../rules/terms { Terms }
import ../rules/warnings { Warning }
import ../rules/wording_boxes { Rewording }
import ../words/clock
import ../words/phrases

pub view Lineage(change: Change) {
  <div class="lineage">
    <small>"Issued"</small>
    <small class="later">"Draft"</small>
    <Side warnings={change.issued} label="Issued" nothing="Nothing is replaced"/>
    <Links change={change}/>
    <Side warnings={change.drafted} label="Draft" nothing="Nothing replaces it"/>
  </div>
}

view Side(warnings: [Warning], label: Str, nothing: Str) {
  <ul class="side bare" aria-label={label}>
    for at, warning in warnings key at {
      <li class="warning" data-level={warning.terms.level.name}>
        <b>"{warning.terms.level.label}: {phrases.districts(warning.districts)}"</b>
        " "
        <span>{hours(warning.terms)}</span>
      </li>
    }
    if warnings.is_empty() { <li class="nothing">{nothing}</li> }
  </ul>
}

fn hours(terms: Terms) -> Text { clock.short_span(terms.from, terms.to) }

// Each side shares its height equally among its warnings, so their middles are known.
view Links(change: Change) {
  <svg viewBox="0 0 100 100" preserveAspectRatio="none" aria-hidden="true">
    for i, earlier in change.issued key i {
      for j, later in change.drafted key j {
        if not has_line(earlier, later, change) { continue }
        (start, end) = (middle(i, change.issued.size), middle(j, change.drafted.size))
        <path data-level={later.terms.level.name} d="M0 {start} C50 {start} 50 {end} 100 {end}"/>
      }
    }
  </svg>
}

fn middle(at: Int, count: Int) -> Int { (at * 100 + 50) / count }

pub view Wording(rewording: Rewording, on.keep) {
  live earlier = rewording.earlier
  live later = rewording.later

  <div class="wording">
    <div class="caption">
      <small>"Wording for {phrases.districts(@later.districts)}"</small>
      <button class="link small" on.click={on.keep()}>"Keep the earlier wording"</button>
    </div>
    <p class="pair">
      <b>"{@later.terms.level.label} {hours(@later.terms)}"</b>
      ", in place of {@earlier.level.name} {hours(@earlier)}"
    </p>
    <diff_view.Prose
      before={prose_diff.from_text(@earlier.wording)}
      after={prose_diff.from_text(@later.terms.wording)}
      whole_text={true}
    />
  </div>
}
