// What both the server and the page may say, so that it reads the same from either.

// The page refuses with this as the question before confirming opens, and the server if an answer
// comes too late.
pub const statement_not_waiting =
  "That statement is no longer waiting for an answer. Look again before you decide."
