// Plays generated moves on the real server and on a plain model, which is written from NOTES.md and
// calls none of the server's code. After each move, all that each side is shown has to match.
import calls { Seen }
import server/scenarios { TestClient, checkpoint, kill, last_as_reply, start, wait }
import ../share/deal { Deal, Side }
import ../share/listing { RunStatus }
import ../share/stage { NextOffer, Stage }
import ./helpers/accounts { invited, signed_in }
import ./helpers/examples { door_split, flat_rent, mixed, slot }
import ./main { play }
import ./negotiations { Negotiation, Summary }
import ./offers { Proposal }
import ./people
import ./runs
import ./talks { Answer }

with scenarios

type Company = ann | bo
type Terms = flat | split | both

// Half an hour goes by before each. An answer that's given `twice` is then sent from the same
// screen again.
type Step =
  | offer(Company, by: Side, Terms)
  | answer(Company, by: Side, Answer, twice: Bool)
  | use_all_but_one(Company, by: Side)
  | disable_or_enable(Company)
  | take_down
  | skip_five_hours
  | crash

type Steps = List<Step> where it.size <= 16

table deal_of(terms: Terms) -> Deal {
  :flat  => flat_rent
  :split => door_split
  :both  => mixed
}

// ## The model

// Times are ticks of half an hour since the scene began, at 09:00 on the run's opening day.
data Sent { side: Side, deal: Deal, note: Text, tick: Int, answer: Answer? = none }

data Model {
  tick: Int = 0,
  offers: [List<Sent>; 2] = [[], []],  // by company
  moved_at: [Int; 2] = [0, 0],
  is_disabled: [Bool; 2] = [false, false],
  winner: Company? = none,
  is_taken_down: Bool = false,
  mail: List<(Text, Text)> = [],  // whom each is for, and its first line
}

fn Model.status(self) -> RunStatus {
  if @winner is not none { return :booked }
  if @is_taken_down { return :taken_down }
  if @tick < 30 { :open } else { :expired }
}

fn Model.may_answer(self, company: Company, side: Side) -> List<Answer> {
  latest = @offers[Int(company)].last() else return []
  if @status() is not :open or latest.answer is not none { return [] }
  if latest.side == side { return [:withdrawn] }
  if @is_disabled[Int(company)] { [:declined] } else { [:accepted, :declined] }
}

fn Model.offers_left(self, company: Company, side: Side) -> Int {
  50 - @offers[Int(company)].count(sent => sent.side == side)
}

fn Model.next_offer(self, company: Company, side: Side) -> NextOffer {
  able = Side.all.filter(it => @offers_left(company, it) > 0)
  if able.is_empty() { return :neither }
  if @is_disabled[Int(company)] { return :not_while_disabled }
  if able.size == 2 { :either } else if able.has(side) { :only_you } else { :only_them }
}

fn Model.stage(self, company: Company, side: Side) -> Stage {
  if @winner is some(winner) {
    return if winner == company { :agreed } else { :booked_elsewhere }
  }

  if @status() is not :open { return :run_closed }
  latest = @offers[Int(company)].last() else panic("it has made an offer")
  if latest.answer is some(given) {
    return if given is :declined { :declined } else { :withdrawn }
  }

  if @is_disabled[Int(company)] { return :account_disabled }
  if latest.side == side { :their_turn } else { :your_turn }
}

fn Model.mail_company(edit self, company: Company, news: Str) {
  if not @is_disabled[Int(company)] { @mail.push((company.name, news)) }
}

fn Model.mail_other_side(edit self, company: Company, by: Side, news: Str) {
  if by is :house {
    @mail_company(company, "The house {news}")
  } else {
    @mail.push(("admin", "{company.name} {news}"))
  }
}

fn Model.mail_losers(edit self, news: Str) {
  for company in Company.all {
    if @winner != company and not @offers[Int(company)].is_empty() { @mail_company(company, news) }
  }
}

// These return whether the move is allowed.
fn Model.offer(edit self, company: Company, by: Side, deal: Deal) -> Bool {
  latest = copy @offers[Int(company)].last()
  is_on_the_table = latest is some(sent) and sent.answer is none
  if @status() is not :open or (is_on_the_table and latest?.deal == deal) { return false }
  if @is_disabled[Int(company)] or @offers_left(company, by) <= 0 { return false }
  was_just_withdrawn = latest?.answer == some(:withdrawn) and @tick - @moved_at[Int(company)] < 2
  @offers[Int(company)].push(Sent { side: by, deal, note: "Note {@tick}", tick: @tick })
  @moved_at[Int(company)] = @tick
  if not ((is_on_the_table or was_just_withdrawn) and latest?.side == by) {
    @mail_other_side(company, by, "has sent you an offer for “Tonight”.")
  }

  true
}

fn Model.answer(edit self, company: Company, by: Side, given: Answer) -> Bool {
  if by is :company and @is_disabled[Int(company)] { return false }
  if not @may_answer(company, by).has(given) { return false }
  edit offers = @offers[Int(company)]
  offers[offers.size - 1].answer = given
  @moved_at[Int(company)] = @tick
  if given is :declined {
    ending = if @offers_left(company, by.other()) > 0 {
      ". You can send another."
    } else if @offers_left(company, by) > 0 {
      ". You have none left, so the next move is theirs."
    } else {
      ", which ends the negotiation."
    }

    @mail_other_side(company, by, "has declined your offer for “Tonight”{ending}")
  } else if given is :accepted {
    @winner = company
    @mail_other_side(company, by, "has accepted your offer, and “Tonight” is booked.")
    @mail_losers("Another company has booked “Tonight”.")
  }

  true
}

fn Model.take_down(edit self) -> Bool {
  if @status() is not :open { return false }
  @is_taken_down = true
  @mail_losers("The house has taken down “Tonight”.")
  true
}

// ## The server

data Scene { house: TestClient, companies: [(TestClient, Text); 2], run_id: Text, began: Moment }

fn Scene.client(self, company: Company, side: Side) -> TestClient {
  if side is :house { @house } else { @companies[Int(company)].0 }
}

fn Scene.screen(self, company: Company, side: Side) -> Negotiation {
  @client(company, side).send(Server.negotiations.one(@run_id, @companies[Int(company)].1))
}

fn Scene.tick_of(self, at: Moment) -> Int { (at - @began).ms() / 30m.ms() }

// A refusal has to be a polite one, and not a broken rule's 500.
fn is_accepted(reply: scenarios.Reply) -> Bool {
  expect reply.status() < 500
  reply.status() == 200
}

fn Scene.take(edit self, step: Step, edit model: Model) {
  run = Seen.of(@house.send(Server.runs.one(@run_id)))
  match step {
    :offer(company, side, terms) => {
      // Only a company can start, so it makes the first offer whichever side was drawn.
      is_first = model.offers[Int(company)].is_empty()
      by: Side = if is_first { :company } else { side }
      proposal = Proposal { deal: deal_of(terms), note: "Note {model.tick}" }
      call = if is_first {
        Server.offers.propose(run, proposal)
      } else {
        Server.offers.counter(Seen.of(@screen(company, :house).summary.position), proposal)
      }

      is_allowed = model.offer(company, by, proposal.deal)
      expect is_accepted(@client(company, by).post_call(call)) == is_allowed
    }
    :answer(company, by, given, twice) => if not model.offers[Int(company)].is_empty() {
      call = Server.offers.answer(Seen.of(@screen(company, :house).summary.position), given)
      is_allowed = model.answer(company, by, given)
      expect is_accepted(@client(company, by).post_call(call)) == is_allowed
      if twice { expect not is_accepted(@client(company, by).post_call(call)) }
    }
    :use_all_but_one(company, by) => for left in 1..model.offers_left(company, by) {
      @take(:offer(company, by, if left % 2 == 0 { :split } else { :both }), edit model)
    }
    :disable_or_enable(company) => {
      edit is_disabled = model.is_disabled[Int(company)]
      is_disabled = not is_disabled
      @house.send(Server.people.set_disabled(@companies[Int(company)].1, is_disabled))
      if not is_disabled { @companies[Int(company)].0 = signed_in(company.name) }
    }
    :take_down => {
      is_allowed = model.take_down()
      expect is_accepted(@house.post_call(Server.runs.take_down(run))) == is_allowed
    }
    :skip_five_hours => {
      wait(5h)
      model.tick += 10
    }
    :crash => {
      kill()
      start([])
    }
  }
}

fn Scene.compare(self, model: Model) {
  var summaries = List<Summary>()
  for company in Company.all {
    (client, sent) = (@client(company, :company), model.offers[Int(company)])
    is_disabled = model.is_disabled[Int(company)]
    if is_disabled {
      expect client.send(Server.negotiations.mine(@run_id)) fails e and e.kind is :signed_out
    } else {
      expect client.send(Server.runs.board()).map(run => run.status) == [model.status()]
      mine = client.send(Server.negotiations.mine(@run_id))
      listed = client.send(Server.negotiations.list())
      expect listed.size <= 1 and listed.first() == mine?.summary
      expect mine == if sent.is_empty() { none } else { some(@screen(company, :company)) }
    }

    if sent.is_empty() { continue }
    for side in Side.all {
      if side is :company and is_disabled { continue }
      Negotiation { summary, offers, may_answer, next_offer, settlement } = @screen(company, side)
      expect offers.map(it => Sent {
        side: it.side,
        deal: it.deal,
        note: it.note,
        tick: @tick_of(it.sent_at),
        answer: it.answer,
      }) == sent

      expect offers.map(it => it.number) == List.filled_by(sent.size, i => i + 1)
      expect offers.all(it => it.author == if it.side is :house { "Admin" } else { company.name })
      expect (summary.company, summary.my_side) == (Text(company.name), side)
      expect summary.stage == model.stage(company, side)
      expect summary.is_waiting == (summary.stage is :your_turn)
      expect summary.is_agreed == (model.winner == company)
      expect @tick_of(summary.updated_at) == model.moved_at[Int(company)]
      expect may_answer == model.may_answer(company, side)
      expect next_offer == model.next_offer(company, side)
      expect (settlement is not none) == (model.winner == company)
      if side is :house { summaries.push(summary) }
    }
  }

  latest_first = summaries.sorted_by(summary => -@tick_of(summary.updated_at))
  expect @house.send(Server.negotiations.list()) == latest_first
  expect @house.send(Server.negotiations.for_run(@run_id)).sorted_by(it => it.company) == summaries
}

fn play_both(steps: [Step]) {
  play(() => {
    house = signed_in("admin")
    run_id = house.send(Server.runs.post(slot("Tonight", "2027-03-01", "2027-03-07")))
    var scene = Scene {
      house,
      companies: [invited("ann"), invited("bo")],
      run_id,
      began: Clock.now(),
    }

    since = checkpoint()
    var model = Model {}
    for step in steps {
      wait(30m)
      model.tick += 1
      scene.take(step, edit model)
      scene.compare(model)
    }

    // A mail is its sentence and a link, so it has no terms or notes.
    wait(10s)
    for name in ["admin", "ann", "bo"] {
      mails =
        since.outgoing_calls("MAIL {name}@example.com").map(call => last_as_reply([call]).body)
      expect mails.map(body => Text(body.lines()[0]))
        == model.mail.filter(mail => mail.0 == name).map(mail => mail.1)
      for body in mails {
        link = "https://app.example/runs/{run_id}"
        sender = if body.starts_with("ann") { 0 } else { 1 }
        expect body.trim().cut('\n').1?.trim()
          == if name == "admin" { "{link}/with/{scene.companies[sender].1}" } else { link }
      }
    }
  })
}

test "the server agrees with a plain model of the talks" (steps: Steps) {
  set_time_limit(5m)
  play_both(steps)
}

test "so does a long negotiation, in which each answer is dated by when it was given" {
  play_both([
    :offer(:ann, :company, :flat),
    :offer(:bo, :company, :flat),
    :answer(:ann, :house, :declined, true),  // This puts Ann's talks back at the top of the list.
    :offer(:ann, :house, :flat),
    :offer(:ann, :house, :split),
    :answer(:bo, :company, :withdrawn, true),
    :crash,
    :offer(:bo, :company, :both),
    :offer(:bo, :house, :split),
    :answer(:ann, :company, :accepted, true),
    :answer(:bo, :company, :accepted, false),
    :skip_five_hours,
  ])
}

test "so does one in which a company runs out of offers, and is disabled for a while" {
  play_both([
    :use_all_but_one(:ann, :company),
    :answer(:ann, :company, :withdrawn, false),
    :offer(:ann, :company, :flat),
    :offer(:ann, :company, :split),
    :disable_or_enable(:ann),
    :crash,
    :answer(:ann, :house, :accepted, false),
    :answer(:ann, :house, :declined, false),
    :offer(:ann, :house, :flat),
    :disable_or_enable(:ann),
    :use_all_but_one(:ann, :house),
    :offer(:ann, :house, :flat),
    :answer(:ann, :company, :declined, false),
  ])
}
