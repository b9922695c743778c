import ./helpers/examples { flat_rent }

test "a withdrawn offer can be revised up to a millisecond short of an hour later" {
  first = Offer {
    side: each(:house, :company),
    author_id: "",
    deal: flat_rent,
    note: "",
    sent_at: Moment.epoch(),
  }

  withdrawn_at = first.sent_at + 10m
  withdrawn = Offer { ..first, answer: :withdrawn, answered_at: withdrawn_at }
  expect withdrawn.is_revised_by(Offer { ..first, sent_at: withdrawn_at + each(0s, 1h - 1ms) })
  expect not withdrawn.is_revised_by(Offer { ..first, sent_at: withdrawn_at + 1h })
}
