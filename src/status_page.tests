// A settlement's status, in each place that said "Agreed" before it began.
import test_tabs { css }
import server/scenarios { TestClient, wait }
import ./helpers/examples { sold }
import ./helpers/negotiating { Parties }
import ./helpers/settling { answering_statement, paying, recording, sending, stated }
import ./main { play }
import ./settlements

with scenarios, test_tabs

// The status that a side is shown, which has to be the same everywhere, and how many are waiting.
fn standing(reader: TestClient, talks: Parties, company_id: Str) -> (Text, Int) {
  tab = reader.open_tab("/runs/{talks.run_id}/with/{company_id}")
  status = tab.texts(css(".offer-panel .badge"))[0]
  expect tab.texts(css(".offer-panel h2")) == ["The deal"]
  expect tab.has_text(css(".situation"), "The run is booked for ann.")

  tab.visit("/negotiations")
  expect tab.texts(css("tbody tr:first-child .badge")) == [status]
  tab.visit("/runs/{talks.run_id}")
  is_house = tab.is_visible("Post a copy")
  if is_house {
    expect tab.texts(css("tbody .badge")) == [copy status, "Went to another company"]
    expect tab.texts(css(".legend li")) == ["ann"]
  }

  tab.visit("/")
  expect tab.texts(css(".standing > *")).join(", ") == if is_house { "Booked, ann" } else { status }
  waiting = tab.texts(css(".waiting small"))
  expect waiting.all(it => it == status) and tab.count(css("nav .badge")) == waiting.size
  tab.close()
  (status, waiting.size)
}

// Expects both sides to see this status, with this many waiting for the house and for the company.
fn expect_status(talks: Parties, status: Str, waiting: (Int, Int)) {
  id = talks.company_id()
  expect standing(talks.house, talks, id) == (Text(status), waiting.0)
  expect standing(talks.company, talks, id) == (Text(status), waiting.1)
}

test "a statement waits for the company, and once it's confirmed the status follows what's owed" {
  set_time_limit(2m)
  play(() => {
    ann = stated().0
    expect_status(ann, "Statement sent", (0, 1))
    ann.company.send(answering_statement(ann, :confirmed))
    expect_status(ann, "Payment due", (0, 0))
    ann.house.send(paying(ann, :house, 3_000))
    expect_status(ann, "Payment due", (0, 0))
    ann.house.send(Server.settlements.void_payment(ann.run_id, 1))
    ann.house.send(paying(ann, :house, 2_750))
    expect_status(ann, "Settled", (0, 0))
    ann.house.send(Server.settlements.void_payment(ann.run_id, 2))
    expect_status(ann, "Payment due", (0, 0))
  })
}

test "a dispute waits for the house until another statement is sent, which can be taken back" {
  set_time_limit(2m)
  play(() => {
    ann = stated().0
    ann.company.send(answering_statement(ann, :disputed("Show 4 sold 35")))
    ann.house.send(recording(ann, 4, sold(35)))
    expect_status(ann, "Disputed", (1, 0))
    ann.house.send(sending(ann))
    expect_status(ann, "Statement sent", (0, 1))
    ann.house.send(recording(ann, 8, sold(59)))
    expect_status(ann, "Agreed", (0, 0))
  })
}

test "nothing waits while the company is disabled, and its deal is still charted" {
  play(() => {
    (ann, status) = (stated().0, each<Text>("Account disabled", "Disputed", "Payment due"))
    id = ann.company_id()
    if status == "Disputed" { ann.company.send(answering_statement(ann, :disputed("No."))) }
    if status == "Payment due" { ann.company.send(answering_statement(ann, :confirmed)) }
    ann.disable_company()
    expect standing(ann.house, ann, id) == (status, 0)
  })
}

test "a statement is dated by when it was sent, and not by the booking" {
  play(() => {
    ann = stated().0
    wait(2h)
    expect ann.company.open_tab("/").texts(css(".waiting time")) == ["2 hours ago"]
  })
}
