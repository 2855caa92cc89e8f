// Refusals that several features' scenes expect. They're written out, and not taken from the code.

pub const nothing_to_keep =
  "You can only keep an answer that you submitted in the last round, to the same outcomes."

pub const already_replaced =
  "You've since submitted in a later round, so you can't keep that answer."

pub const rounds_changed = "This question's later rounds have just changed. Please look again."

pub const name_is_taken =
  "Someone else has that name. Add an initial or an institute to tell them apart."
