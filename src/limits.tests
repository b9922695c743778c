// The limits in NOTES.md, tried on the server with requests that the page would never send. The
// proofs about money take these limits for granted.
import server/scenarios
import ./helpers/accounts { signed_in }
import ./helpers/examples { mixed, spring }
import ./helpers/negotiating { first_offer }
import ./helpers/refusals { letters, status_with }
import ./main { play }
import ./runs

with scenarios

test "an offer is taken at each limit, and refused just past it" {
  play(() => {
    (field, was, inside, outside) = each<(Text, Text, Text, Text)>(
      ("rent", "100.00", "100000", "100000.01"),
      ("rent", "100.00", "0", "-0.01"),
      ("rent", "100.00", "0.01", "0.015"),
      ("minimum", "250.00", "100000", "100000.01"),
      ("minimum", "250.00", "0", "-0.01"),
      ("percent", "25.00", "100", "100.01"),
      ("percent", "25.00", "0", "-0.01"),
      ("note", `""`, letters(1_000), letters(1_001)),
    )
    ann = first_offer()
    call = ann.company.new_call(ann.countering(mixed))
    expect status_with(call, field, was, outside) == 400
    expect status_with(call, field, was, inside) == 200
  })
}

test "a run is taken at each limit, and refused just past it" {
  play(() => {
    call = signed_in("admin").new_call(Server.runs.post(spring()))
    cases: List<(Text, Text, Text, Text)> = [
      ("seats", "60", "1", "0"),
      ("seats", "60", "500", "501"),
      ("performances", "8", "1", "0"),
      ("performances", "8", "365", "366"),
      ("ticket_price", "20.00", "0.01", "0"),
      ("ticket_price", "20.00", "1000", "1000.01"),
      ("title", `"Spring slot"`, letters(1), `" "`),
      ("title", `"Spring slot"`, letters(80), letters(81)),
      ("description", `"Thursday to Sunday."`, letters(2_000), letters(2_001)),
    ]

    for (field, was, inside, outside) in cases {
      expect status_with(call, field, was, outside) == 400
      expect status_with(call, field, was, inside) == 200
    }
  })
}
