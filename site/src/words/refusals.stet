// Every reason why nothing was sent, handed over or taken over, and the sentence that gives it.
import ../rules/desk { SendRefusal }
import ../rules/repeating { RepeatRefusal }
import ../rules/takeover { TakeoverRefusal }

// The first three carry a rule's reason. The page finds the others itself.
pub type Refusal =
  | send(SendRefusal)
  | repeat(number: Int, why: RepeatRefusal)
  | take_over(TakeoverRefusal)
  | unsaved_bulletin
  | unsaved_takeover
  | unread_handover
  | damaged_file

pub fn explain(refusal: Refusal) -> Text {
  "Nothing was {not_done(refusal)}, since {reason(refusal)}"
}

fn not_done(refusal: Refusal) -> Str {
  match refusal {
    :send(_) | :repeat(_, _) | :unsaved_bulletin => "sent"
    :unread_handover => "handed over"
    :take_over(_) | :unsaved_takeover | :damaged_file => "taken over"
  }
}

fn reason(refusal: Refusal) -> Text {
  way_out = "An empty desk could take it."
  match refusal {
    :send(:unread) | :repeat(_, :unread) | :unread_handover => "the saved desk couldn't be read."
    :unsaved_bulletin | :unsaved_takeover => "the desk couldn't be saved."
    :send(:undecided) => "there's a new change to decide."
    :send(:outdated) | :send(:nothing_to_send) =>
      "the messages have changed. Please read them again."
    :repeat(number, :past) => "all the hours in no. {number} are past."
    :repeat(number, :replaced) => "no. {number} has been replaced in all its districts."
    :repeat(_, :outdated) =>
      "another tab has changed the desk meanwhile. Please pick the message again."
    :damaged_file => "the file is damaged, or isn't one that Hand over made."
    :take_over(:older(first, last)) =>
      "the file is older than this desk. It lacks {named(first, last)}. {way_out}"
    :take_over(:differs(first)) =>
      "Bulletin {first} differs between the file and this desk. {way_out}"
    :take_over(:outdated) =>
      "another tab or the clock has changed the desk meanwhile. Please choose the file again."
  }
}

fn named(first: Int, last: Int) -> Text {
  if first == last { return "Bulletin {first}" }
  "Bulletins {first} {if last == first + 1 { "and" } else { "to" }} {last}"
}

expect named(2, 3) == "Bulletins 2 and 3" and named(2, 40) == "Bulletins 2 to 40"
