// Plays generated moves on the real server and on a plain model, which is written from README.md
// and NOTES.md and calls none of the server's code. After each move, what both sides are shown has
// to match.
import calls { ExportCall }
import test_tabs
import server/scenarios { TestClient, kill, start }
import ../share/deal { Deal, Side }
import ../share/listing { Listing, Room, Usd }
import ../share/settlement { Outcome }
import ../share/stage { Stage }
import ./audiences
import ./helpers/accounts { from_now, inbox, signed_in }
import ./helpers/examples { sold, tonight }
import ./helpers/negotiating { Parties }
import ./helpers/screens { company_tab, question }
import ./helpers/settling { answering_statement, booked, paying, recording, sending }
import ./ledger { Verdict }
import ./main { play }
import ./negotiations
import ./people
import ./settlements

with scenarios

// Two shows in 6 seats at $12.35, for $10 + 33.33%, and at least $20.
const small_room = Room { seats: 6, ticket_price: 12.35 }
const terms = Deal { rent: 10, percent: 33.33, minimum: 20 }

type ShowIndex = Int where 0 <= it <= 1
type Count = Int where 0 <= it <= 4
type Cents = Int where 1 <= it <= 5_000
type PaymentNumber = Int where 1 <= it <= 3

// An answer from an `old_screen` is for the first statement that was sent.
type Step =
  | count(ShowIndex, by_house: Count, by_company: Count)
  | cancel(ShowIndex)
  | clear(ShowIndex)
  | pay(Side, Cents)
  | pay_what_is_owed
  | void(PaymentNumber)
  | send
  | answer(is_yes: Bool, old_screen: Bool)
  | disable_or_enable
  | crash

type Steps = List<Step> where it.size <= 24

// ## The model

// A payment is in cents to the house, so it's negative if the house paid.
data Model {
  shows: [Outcome; 2] = [:uncounted, :uncounted],
  payments: List<Int> = [],
  voided: Set<Int> = Set(),
  statements: Int = 0,
  is_unanswered: Bool = false,
  answers: List<Bool> = [],
  is_disputed: Bool = false,
  is_disabled: Bool = false,
  entries: Int = 0,
}

fn Model.is_confirmed(self) -> Bool { @answers.has(true) }

// The income, the house's amount, and what the house should have but hasn't, in cents.
fn Model.figures(self) -> (Int, Int, Int) {
  var income = 0, house = 0, held = 0
  for show in @shows {
    :counted(sales) = show else continue
    taken = 1_235 * (sales.by_house + sales.by_company)
    income += taken
    house += max(1_000 + taken * 3_333 / 10_000, 2_000)
    held += 1_235 * sales.by_house
  }

  for i, cents in @payments {
    if not @voided.has(i + 1) { held += cents }
  }

  (income, house, house - held)
}

// The shows that are counted, their tickets and their seats.
fn Model.drew(self) -> (Int, Int, Int) {
  var shows = 0, tickets = 0
  for show in @shows {
    :counted(sales) = show else continue
    shows += 1
    tickets += sales.by_house + sales.by_company
  }

  (shows, tickets, 6 * shows)
}

fn Model.stage(self) -> Stage {
  if @is_confirmed() {
    return if @figures().2 == 0 { :settled } else { :payment_due }
  }

  if @is_unanswered {
    return if @is_disabled { :account_disabled } else { :statement_sent }
  }

  if @is_disputed { :disputed } else { :agreed }
}

// These return whether the move is allowed.
fn Model.record(edit self, show: ShowIndex, outcome: Outcome) -> Bool {
  if outcome is :counted(sales) and sales.by_house + sales.by_company > 6 { return false }
  if @is_confirmed() or @shows[show] == outcome { return false }
  @shows[show] = outcome
  @is_unanswered = false
  true
}

fn Model.void(edit self, number: Int) -> Bool {
  if number > @payments.size or @voided.has(number) { return false }
  _ = @voided.add(number)
  true
}

fn Model.send(edit self) -> Bool {
  if @is_confirmed() or @is_unanswered or @is_disabled or @shows.has(:uncounted) { return false }
  @statements += 1
  (@is_unanswered, @is_disputed) = (true, false)
  true
}

fn Model.answer(edit self, is_yes: Bool, statement: Int) -> Bool {
  if @is_disabled or not @is_unanswered or statement != @statements { return false }
  @answers.push(is_yes)
  (@is_unanswered, @is_disputed) = (false, not is_yes)
  true
}

// ## The server

// `first_answers` are a no and a yes to the first statement, once there has been one.
data Scene { ann: Parties, company_id: Text, first_answers: List<ExportCall<()>> = [] }

fn verdict(is_yes: Bool) -> Verdict {
  if is_yes { :confirmed } else { :disputed("No.") }
}

// A refusal has to be a polite one, and not a broken rule's 500.
fn attempt(sender: TestClient, move: ExportCall<()>, is_allowed: Bool, edit model: Model) {
  status = sender.post_call(move).status()
  expect status < 500 and (status == 200) == is_allowed
  if is_allowed { model.entries += 1 }
}

fn Scene.record(self, show: ShowIndex, outcome: Outcome, edit model: Model) {
  is_allowed = model.record(show, outcome)
  attempt(@ann.house, recording(@ann, show + 1, outcome), is_allowed, edit model)
}

fn Scene.pay(self, cents: Int, edit model: Model) {
  model.payments.push(cents)
  payer: Side = if cents > 0 { :company } else { :house }
  attempt(@ann.house, paying(@ann, payer, Usd.units(cents.abs())), true, edit model)
}

fn Scene.take(edit self, step: Step, edit model: Model) {
  match step {
    :count(show, by_house, by_company) =>
      @record(show, sold(by_house, by_company: by_company), edit model)
    :cancel(show) => @record(show, :cancelled, edit model)
    :clear(show) => @record(show, :uncounted, edit model)
    :pay(payer, cents) => @pay(if payer is :company { cents } else { -cents }, edit model)
    :pay_what_is_owed => {
      owed = model.figures().2
      if owed != 0 { @pay(owed, edit model) }
    }
    :void(number) => {
      is_allowed = model.void(number)
      attempt(
        @ann.house,
        Server.settlements.void_payment(@ann.run_id, number),
        is_allowed,
        edit model,
      )
    }
    :send => {
      is_allowed = model.send()
      attempt(@ann.house, sending(@ann), is_allowed, edit model)
      if is_allowed and model.statements == 1 {
        @first_answers = [false, true].map(is_yes => answering_statement(@ann, verdict(is_yes)))
      }
    }
    :answer(is_yes, old_screen) => {
      stale = if old_screen {
        @first_answers.get(if is_yes { 1 } else { 0 })
      } else {
        none
      }

      is_allowed = model.answer(is_yes, if stale is none { model.statements } else { 1 })
      attempt(
        @ann.company,
        stale else answering_statement(@ann, verdict(is_yes)),
        is_allowed,
        edit model,
      )
    }
    :disable_or_enable => {
      model.is_disabled = not model.is_disabled
      @ann.house.send(Server.people.set_disabled(@company_id, model.is_disabled))
      if not model.is_disabled { @ann.company = signed_in("ann") }
    }
    :crash => {
      kill()
      start([])
    }
  }
}

fn Scene.compare(self, model: Model) {
  (income, house, owed) = model.figures()
  for side in Side.all {
    if side is :company and model.is_disabled { continue }
    screen = @ann.client(side).send(Server.negotiations.one(@ann.run_id, @company_id))
    shown = screen.settlement else panic("the run is booked")
    expect shown.shows.map(it => it.outcome) == model.shows[..]
    expect [shown.totals.income, shown.totals.house, shown.totals.company].map(it => it.units)
      == [income, house, income - house]
    expect shown.debt?.amount.units == if owed == 0 { none } else { some(owed.abs()) }
    expect (shown.debt?.debtor == some(:company)) == (owed > 0)
    expect shown.payments.map(it => it.is_void)
      == List.filled_by(model.payments.size, i => model.voided.has(i + 1))
    expect shown.history.size == model.entries and screen.summary.stage == model.stage()
    expect screen.summary.is_waiting
      == if side is :house {
        model.is_disputed and not model.is_disabled
      } else {
        model.is_unanswered
      }

    past = @ann.client(side).send(Server.audiences.past())
    expect (past.shows, past.tickets, past.seats) == model.drew()
  }
}

fn book_two_shows() -> (Parties, Parties) {
  booked(listing: Listing { ..tonight(), performances: 2, room: small_room }, deal: terms)
}

fn play_both(steps: [Step]) {
  play(() => {
    (ann, bo) = book_two_shows()
    var scene = Scene { ann, company_id: ann.company_id() }, model = Model {}
    (since, rival_saw) = (from_now(), bo.now())
    for step in steps {
      scene.take(step, edit model)
      scene.compare(model)
      expect bo.now() == rival_saw and inbox("bo", since).is_empty()
      expect bo.company.send(Server.audiences.past()).shows == 0
      expect inbox("ann", since).size == model.statements
      expect inbox("admin", since).map(line => line.contains("confirmed")) == model.answers
    }
  })
}

test "the server agrees with a plain model of a settlement" (steps: Steps, is_sent: Bool) {
  set_time_limit(5m)

  // Few drawn runs would get as far as a statement by themselves.
  opening: List<Step> = if is_sent { [:count(0, 1, 2), :count(1, 4, 0), :send] } else { [] }
  play_both(opening + steps)
}

test "so does one that's taken back, disputed, confirmed and paid" {
  play_both([
    :pay(:company, 5_000),
    :count(1, 4, 3),
    :count(1, 4, 2),
    :send,
    :cancel(0),
    :send,
    :count(0, 0, 0),
    :send,
    :answer(true, true),
    :answer(false, false),
    :disable_or_enable,
    :clear(0),
    :count(0, 0, 1),
    :send,
    :disable_or_enable,
    :send,
    :crash,
    :answer(true, false),
    :clear(1),
    :pay_what_is_owed,
    :void(1),
    :void(1),
    :pay_what_is_owed,
  ])
}

// ## The question before confirming

fn dollars(cents: Int) -> Text {
  (sign, whole, part) = (if cents < 0 { "-" } else { "" }, cents.abs() / 100, cents.abs() % 100)
  if part == 0 { "{sign}${whole}" } else { "{sign}${whole}.{part.zero_pad(2)}" }
}

fn Model.question(self) -> Text {
  var by_house = 0, by_company = 0
  for show in @shows {
    :counted(sales) = show else continue
    by_house += sales.by_house
    by_company += sales.by_company
  }

  (income, house, owed) = @figures()
  debt: Text = if owed == 0 {
    "Neither side owes the other anything."
  } else if owed > 0 {
    "You owe the house {dollars(owed)}."
  } else {
    "The house owes you {dollars(-owed)}."
  }

  [
    "The house sold {by_house.with_noun("ticket")} and you sold {by_company}.",
    "Of {dollars(income)} in ticket income, the house gets {dollars(house)}",
    "and the company gets {dollars(income - house)}.",
    debt,
    "Confirming fixes these counts for good.",
  ].join(" ")
}

type HalfCount = Int where 0 <= it <= 3
type MoneyStep = pay(Side, Cents) | pay_what_is_owed | void(PaymentNumber)
type MoneySteps = List<MoneyStep> where it.size <= 5

// A show that has no counts is cancelled.
test "the question has the statement's own figures, and the debt as it opens, on an old screen too" (
  counts: [(HalfCount, HalfCount)?; 2],
  money: MoneySteps,
) with test_tabs {
  set_time_limit(5m)
  play(() => {
    ann = book_two_shows().0
    var scene = Scene { ann, company_id: ann.company_id() }, model = Model {}
    for show, count in counts {
      scene.take(count.map(it => Step.count(show, it.0, it.1)) else :cancel(show), edit model)
    }

    scene.take(:send, edit model)
    tab = company_tab(ann)
    expect question(tab) == model.question()
    for move in money {
      tab.click("Cancel")
      step: Step = match move {
        :pay(payer, cents) => :pay(payer, cents)
        :pay_what_is_owed => :pay_what_is_owed
        :void(number) => :void(number)
      }

      scene.take(step, edit model)
      expect question(tab) == model.question()
    }
  })
}
