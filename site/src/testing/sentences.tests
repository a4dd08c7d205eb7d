// Sentences that several page tests expect. They're written out, and not taken from the page's
// code.

pub const usual_question =
  "They become the issued warnings, and can only be changed by further messages."

pub const reminded = "{usual_question} This desk was handed over on Mon 1 Mar at 10:00, and the other desk may have changed the warnings since. Sending from both desks would repeat message numbers."

pub const unsaved = "Nothing was sent, since the desk couldn't be saved."
