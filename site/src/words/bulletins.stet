// The words of a message.
import ../rules/messages { Bulletin, Content, Message }
import ../rules/terms { Terms }
import ../rules/weather { Hazard }
import ./clock
import ./phrases

pub fn subject(content: Content) -> Text {
  warning = "{content.hazard.label} warning"
  match content.revision.headline() {
    :new => "New {content.hazard.name} warning"
    :cancelled if not content.revision.after.is_empty() => "{warning} partly cancelled"
    :restated => "{warning} restated"
    headline => "{warning} {headline.name}"
  }
}

pub fn heading(terms: Terms, hazard: Hazard) -> Text {
  "{phrases.title(terms.level, hazard)}, {clock.long_span(terms.from, terms.to)}"
}

pub fn all_clear(hazard: Hazard) -> Text { "No {hazard.name} warning is left in force." }

pub fn file_name(bulletin: Bulletin) -> Text {
  "warnings-{bulletin.messages.first()?.number else 0}-{bulletin.messages.last()?.number else 0}.txt"
}

pub fn plain_text(bulletin: Bulletin) -> Text {
  top = "Weather warnings, {clock.long(bulletin.hour)}. All times are Norwegian.\n"
  top + bulletin.messages.map(message => "\n{lines_of(message).join("\n")}\n").join("")
}

fn lines_of(message: Message) -> List<Text> {
  (hazard, revision) = (message.content.hazard, copy message.content.revision)
  urgency = if revision.weight() == :urgent { "URGENT: " } else { "" }
  var lines: List<Text> = [
    "{message.kind().label} no. {message.number}",
    "{urgency}{subject(message.content)}",
    "To: {phrases.districts(message.districts)}",
  ]
  for number in message.content.replaces {
    lines.push("Replaces no. {number} for these districts.")
  }

  for shift in revision.shifts() {
    lines.push(
      "- {phrases.movement(shift.before, shift.after)}, {clock.long_span(shift.from, shift.to)}"
    )
  }

  for terms in revision.ended() { lines.push("Withdrawn: {heading(terms, hazard)}.") }
  for terms in revision.begun() {
    lines.push("In force: {heading(terms, hazard)}. {terms.wording}")
  }

  for terms in revision.standing() {
    lines.push("Still in force: {heading(terms, hazard)}. {terms.wording}")
  }

  if revision.after.is_empty() { lines.push(all_clear(hazard)) }
  lines
}
