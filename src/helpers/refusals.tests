// The refusals that several files expect. They're spelled out here, so that a change to the
// server's words fails a test.
import server/scenarios { Call }

pub const none_left = "You have no offers left, since each side may send 50."

pub const cannot_be_booked =
  "This company's account is disabled, so it can't be booked or sent an offer."

pub const changed_show =
  "A colleague has changed this show since you opened it. Close it, and look again."

pub const not_waiting =
  "That statement is no longer waiting for an answer. Look again before you decide."

pub const no_recipient = "This company's account is disabled, so it can't be sent a statement."

// ## Requests that the page would never send

// Sends a call with one field's JSON changed, and returns the reply's status.
pub fn status_with(call: Call, field: Str, was: Str, value: Str) -> Int {
  written = "\"{field}\":{was}"
  expect call.body.contains(written)
  Call { ..call, body: call.body.replace(written, "\"{field}\":{value}") }.send().status()
}

pub fn letters(count: Size) -> Text { "\"{"é".repeat(count)}\"" }
