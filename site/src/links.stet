// Links that several screens have. Mail has whole addresses, which src/notices.stet writes.

// The house has a screen for each negotiation, and a company's own is on the run's screen.
pub fn negotiation(run_id: Str, company_id: Str, is_house: Bool) -> Href {
  if is_house { "/runs/{run_id}/with/{company_id}" } else { "/runs/{run_id}" }
}
