// The words of a message.
import ../rules/headlines { headline_of }
import ../rules/messages { Bulletin, Content, Message }
import ../rules/revision { Revision }
import ../rules/terms { Terms }
import ../rules/weather { Hazard }
import ./clock
import ./phrases

pub fn subject(content: Content) -> Text {
  claim headline_of(content.revision) != :raised
    or result == "{content.hazard.label} warning raised"
  claim (result == "{content.hazard.label} warning cancelled") == content.revision.after.is_empty()
  claim (result == "{content.hazard.label} warning still in force") == content.revision.is_repeat()

  warning = "{content.hazard.label} warning"
  match headline_of(content.revision) {
    :new => "New {content.hazard.name} warning"
    :cancelled if not content.revision.after.is_empty() => "{warning} partly cancelled"
    :restated => "{warning} restated"
    :repeated => "{warning} still in force"
    headline => "{warning} {headline.name}"
  }
}

pub fn heading(terms: Terms, hazard: Hazard) -> Text {
  claim result == "{terms.level.label} {hazard.name}, {clock.long_span(terms.from, terms.to)}"

  "{phrases.title(terms.level, hazard)}, {clock.long_span(terms.from, terms.to)}"
}

pub fn all_clear(hazard: Hazard) -> Text { "No {hazard.name} warning is left in force." }

pub fn file_name(bulletin: Bulletin) -> Text {
  "warnings-{bulletin.messages.first()?.number else 0}-{bulletin.messages.last()?.number else 0}.txt"
}

pub fn plain_text(bulletin: Bulletin) -> Text {
  claim every message in bulletin.messages { result.contains("\n{lines_of(message).join("\n")}\n") }

  top = "Weather warnings, {clock.long(bulletin.hour)}. All times are Norwegian.\n"
  top + bulletin.messages.map(message => "\n{lines_of(message).join("\n")}\n").join("")
}

fn lines_of(message: Message) -> List<Text> {
  claim is_addressed(result, message)
  claim tells_each_shift(result, message.content.revision)
  claim tells_each_warning(result, message.content.revision, message.content.hazard)
  claim result.has(all_clear(message.content.hazard)) == message.content.revision.after.is_empty()

  // A repeat isn't urgent, and after its links it only lists what's still in force.
  claim if message.kind() == :repeat {
    result[1] == "{message.content.hazard.label} warning still in force"
      and every line in result[3 + message.content.replaces.size..] {
        line.starts_with("Still in force: ")
      }
  }

  revision = message.content.revision
  opening_lines(message) + shift_lines(revision) + warning_lines(revision, message.content.hazard)
}

// Whether the lines open with what it is and who it's for, say URGENT just if some hour goes up,
// and name each message that it replaces.
spec fn is_addressed(lines: [Text], message: Message) -> Bool {
  content = message.content
  is_rise = any hour: Int { content.revision.rises_at(hour) }
  lines.size >= 3
    and lines[0] == "{message.kind().label} no. {message.number}"
    and lines[1] == (if is_rise { "URGENT: {subject(content)}" } else { subject(content) })
    and lines[2] == "To: {phrases.districts(message.districts)}"
    and every number in content.replaces { lines.has("Replaces no. {number} for these districts.") }
}

fn opening_lines(message: Message) -> List<Text> {
  claim is_addressed(result, message) and not result.has(all_clear(message.content.hazard))
  claim result.size == 3 + message.content.replaces.size

  urgency = if message.content.revision.weight() == :urgent { "URGENT: " } else { "" }
  lines: List<Text> = [
    "{message.kind().label} no. {message.number}",
    "{urgency}{subject(message.content)}",
    "To: {phrases.districts(message.districts)}",
  ]
  lines + message.content.replaces.map(number => "Replaces no. {number} for these districts.")
}

spec fn tells_each_shift(lines: [Text], revision: Revision) -> Bool {
  every shift in revision.shifts() {
    lines.has(
      "- {phrases.movement(shift.before, shift.after)}, {clock.long_span(shift.from, shift.to)}"
    )
  }
}

fn shift_lines(revision: Revision) -> List<Text> {
  claim tells_each_shift(result, revision)
  claim every line in result { line.starts_with("- ") }
  claim if revision.is_repeat() { result.is_empty() }

  revision.shifts().map(
    shift => "- {phrases.movement(shift.before, shift.after)}, {clock.long_span(shift.from, shift.to)}"
  )
}

// Whether each warning that the districts had, or will have, is listed under what becomes of it.
spec fn tells_each_warning(lines: [Text], revision: Revision, hazard: Hazard) -> Bool {
  (every terms in revision.before { revision.after.has(terms) or withdraws(lines, terms, hazard) })
    and every terms in revision.after {
      gives(
        lines,
        if revision.before.has(terms) { "Still in force" } else { "In force" },
        terms,
        hazard,
      )
    }
}

spec fn withdraws(lines: [Text], terms: Terms, hazard: Hazard) -> Bool {
  lines.has("Withdrawn: {heading(terms, hazard)}.")
}

spec fn gives(lines: [Text], label: Str, terms: Terms, hazard: Hazard) -> Bool {
  lines.has("{label}: {heading(terms, hazard)}. {terms.wording.replace("\n", "\n  ")}")
}

fn warning_lines(revision: Revision, hazard: Hazard) -> List<Text> {
  claim tells_each_warning(result, revision, hazard)
  claim result.has(all_clear(hazard)) == revision.after.is_empty()
  claim if revision.is_repeat() {
    every line in result { line.starts_with("Still in force: ") }
  }

  var lines = withdrawn_lines(revision.ended(), hazard)
    + in_force_lines("In force", revision.begun(), hazard)
    + in_force_lines("Still in force", revision.standing(), hazard)
  if revision.after.is_empty() { lines.push(all_clear(hazard)) }
  lines
}

fn withdrawn_lines(warnings: [Terms], hazard: Hazard) -> List<Text> {
  claim result.size == warnings.size
    and every terms in warnings { withdraws(result, terms, hazard) }
  claim not result.has(all_clear(hazard))

  warnings.map(terms => "Withdrawn: {heading(terms, hazard)}.")
}

fn in_force_lines(label: Str, warnings: [Terms], hazard: Hazard) -> List<Text> {
  claim result.size == warnings.size
    and every terms in warnings { gives(result, label, terms, hazard) }
  claim if label == "In force" or label == "Still in force" { not result.has(all_clear(hazard)) }
  claim every line in result { line.starts_with("{label}: ") }

  // Her wording's later lines are indented, so that none can pass for a line of the desk's own.
  warnings.map(terms => "{label}: {heading(terms, hazard)}. {terms.wording.replace("\n", "\n  ")}")
}
