import calls { Seen }
import server/access_test { Customer }
import server/scenarios { TestClient, anonymous }
import server/two_worlds
import ../share/settlement { Show, Totals }
import ./account
import ./helpers/accounts { invited, joined, signed_in }
import ./helpers/examples { door_split, flat_rent, mixed, sold, spring, tonight }
import ./helpers/negotiating { Parties, bid, first_offer, proposing }
import ./helpers/settling { answering_statement, booked, paying, recording, sending }
import ./ledger { Statement, Verdict }
import ./main { play }
import ./negotiations
import ./people
import ./roles { Role }
import ./runs
import ./settlements
import ./talks { Answer }

// This fails if a user can see or change what's another's, or use what's only for staff. It finds
// each export by itself. If the app is meant to share
// something, list that here.
test "each route keeps users apart" with scenarios {
  set_time_limit(5m)
  access_test.run(play, set_up_users, [
    :shared("/_calls/account/join"),
    :shared("/_calls/reset/*"),
    :shared("/_calls/runs/board"),
    :shared("/_calls/runs/one"),
    :shared_input("POST /_calls/offers/propose", "id"),  // Any company may bid for any run.
  ])
}

// The test above lets a `:shared` route send anything. This one plays a scene twice, changing only
// a secret, and fails if any route then sends an outsider something different. Copy it for each
// thing that your app hides, such as a private title or a bid.
test "only staff can tell what a member's email address is" with scenarios {
  set_time_limit(5m)
  two_worlds.run(play, worlds => {
    (admin, (bo, _)) = (signed_in("admin"), invited("bo"))
    _ = worlds.secretly_either(
      owner: admin,
      outsiders: [bo, anonymous()],
      () => admin.post_call(Server.people.invite("Ann", "ann@example.com", :company)),
      () => admin.post_call(Server.people.invite("Ann", "amy@example.com", :company)),
    )
    try_to_settle(bo, "no-such-run")
  })
}

test "a company can't tell what a rival offered, or what the house replied" with scenarios {
  set_time_limit(5m)
  is_reply = each(true, false)
  two_worlds.run(play, worlds => {
    ann = first_offer()
    bo = bid(ann.house, ann.run_id, "bo", flat_rent)
    sender = if is_reply { copy ann.house } else { copy ann.company }
    _ = worlds.secretly_either(
      owner: ann.company,
      outsiders: [bo.company, joined("cy"), anonymous()],
      () => sender.post_call(ann.countering(door_split, note: "Half each")),
      () => sender.post_call(ann.countering(mixed, note: "Some of both")),
    )
    try_to_settle(bo.company, ann.run_id)
  })
}

test "a company can't tell on what terms a rival booked the run" with scenarios {
  set_time_limit(5m)
  two_worlds.run(play, worlds => {
    ann = first_offer()
    bo = bid(ann.house, ann.run_id, "bo", flat_rent)
    _ = worlds.secretly_either(
      owner: ann.company,
      outsiders: [bo.company],
      () => ann.company.post_call(ann.countering(door_split)),
      () => ann.company.post_call(ann.countering(mixed)),
    )

    ann.house.send(ann.answering_offer(:accepted))
    try_to_settle(bo.company, ann.run_id)
  })
}

test "a company can't tell which rival booked the run" with scenarios {
  set_time_limit(5m)
  two_worlds.run(play, worlds => {
    ann = first_offer()
    (bo, cy) = (bid(ann.house, ann.run_id, "bo", mixed), bid(ann.house, ann.run_id, "cy", mixed))
    _ = worlds.secretly_either(
      owner: ann.house,
      outsiders: [cy.company],
      () => ann.house.post_call(ann.answering_offer(:accepted)),
      () => ann.house.post_call(bo.answering_offer(:accepted)),
    )
    try_to_settle(cy.company, ann.run_id)
  })
}

test "a company can't tell whether a rival has made an offer" with scenarios {
  set_time_limit(5m)
  two_worlds.run(play, worlds => {
    (run_id, ann, bo) =
      (signed_in("admin").send(Server.runs.post(spring())), joined("ann"), joined("bo"))
    _ = worlds.secretly(
      owner: ann,
      outsiders: [bo],
      () => ann.post_call(proposing(ann, run_id, mixed)),
    )
    bo.send(proposing(bo, run_id, mixed))
    try_to_settle(bo, run_id)
  })
}

test "a company can't tell whether a rival is disabled" with scenarios {
  set_time_limit(5m)
  two_worlds.run(play, worlds => {
    ann = first_offer()
    bo = bid(ann.house, ann.run_id, "bo", mixed)
    disabling = Server.people.set_disabled(ann.company_id(), true)

    // Everyone in a scene starts with the same password, so Bo could sign in as Ann.
    ann.company.send(Server.account.change_password("a-password", "only-ann-knows-this"))
    _ = worlds.secretly(
      owner: ann.house,
      outsiders: [bo.company],
      () => ann.house.post_call(disabling),
    )
    try_to_settle(bo.company, ann.run_id)
  })
}

// Tries each move in a settlement, with arguments that fit `tonight` once it has sold 40 tickets.
fn try_to_settle(outsider: TestClient, run_id: Str) {
  totals = Totals { income: 800, house: 300, company: 500 }
  statement = Seen.of(Statement { number: 1, revision: 1, totals })
  for move in [
    Server.settlements.record_show(run_id, Seen.of(Show { number: 1 }), sold(40)),
    Server.settlements.record_payment(run_id, :company, 500),
    Server.settlements.void_payment(run_id, 1),
    Server.settlements.send_statement(run_id, statement),
    Server.settlements.answer(run_id, statement, :confirmed),
  ] {
    expect outsider.send(move) fails _
  }
}

test "a company can't tell whether a rival's settlement has begun, or how far it has got"
    with scenarios {
  set_time_limit(5m)
  verdict = each<Verdict?>(none, :confirmed, :disputed("A secret note"))
  two_worlds.run(play, worlds => {
    (ann, bo) = booked(listing: tonight())
    cy = joined("cy")
    _ = worlds.secretly(
      owner: ann.house,
      outsiders: [copy bo.company, copy cy, anonymous()],
      () => {
        ann.house.send(recording(ann, 1, sold(40)))
        ann.house.send(sending(ann))
        if verdict is some(given) { ann.company.send(answering_statement(ann, given)) }
        ann.house.post_call(paying(ann, :house, 500))
      },
    )

    for outsider in [bo.company, cy] { try_to_settle(outsider, ann.run_id) }
  })
}

test "a rival who knows every id can't read, counter or answer a company's offer" with scenarios {
  play(() => {
    ann = first_offer()
    bo = bid(ann.house, ann.run_id, "bo", mixed).company
    reading = Server.negotiations.one(ann.run_id, ann.now().summary.position.company_id)
    expect bo.send(reading) fails e and e.kind is :not_found
    expect bo.send(ann.countering(door_split)) fails e and e.kind is :not_found
    for given in Answer.all {
      expect bo.send(ann.answering_offer(given)) fails e and e.kind is :not_found
    }

    expect bo.send(Server.negotiations.list()).map(it => it.company) == ["bo"]
    expect bo.send(Server.negotiations.for_run(ann.run_id)).map(it => it.company) == ["bo"]
    expect anonymous().send(reading) fails e and e.kind is :signed_out
  })
}

// List what a lower role may use after `except`, so that a route that's added later is refused too.
const only_for_admins = """
  /_calls/people/* except /_calls/people/list /_calls/people/invite /_calls/people/withdraw
  /_calls/people/set_disabled
  """

// This is called for each of two users, on one server. If the test can't make an export work, it
// prints a line to add here, and a release waits for that.
fn set_up_users(name: Str) -> Customer {
  (user, signed_out, admin) = (joined(name), joined("old-{name}"), signed_in("admin"))
  expect signed_out.post("/_calls/sign_out", "").status() == 204

  // The house is mailed about every company, so its people aren't named after one.
  number = access_test.names.find(name) else panic("that's one of the names")
  ((clerk, _), (leaver, leaver_id)) =
    (invited("clerk-{number}", :staff), invited("left-{number}", :staff))
  talks = Parties {
    house: copy admin,
    company: copy user,
    run_id: admin.send(Server.runs.post(spring())),
  }

  user.send(proposing(user, talks.run_id, flat_rent, note: "A note from {name}"))
  user.send(talks.answering_offer(:withdrawn))
  admin.send(talks.countering(mixed, note: "A note for {name}"))
  for role in [Role.staff, Role.admin] {
    admin.send(Server.people.set_role(invited("{role.name}-{number}").1, role))
  }

  won = Parties { ..talks, run_id: admin.send(Server.runs.post(tonight())) }
  user.send(proposing(user, won.run_id, mixed))
  admin.send(won.answering_offer(:accepted))
  admin.send(paying(won, :company, 500))
  admin.send(recording(won, 1, sold(40)))
  admin.send(sending(won))

  _ = admin.send(Server.runs.post(spring()))  // This one has no offer, so it can be edited.
  Customer {
    people: [user],
    staff: [copy admin, copy clerk],  // They may see every user's data.
    staff_only: [
      "/_calls/people/*",
      "/_calls/runs/post",
      "/_calls/runs/update",
      "/_calls/runs/take_down",
      "/_calls/settlements/* except /_calls/settlements/answer",
    ],
    refused: [(signed_out, "/_calls/account/my_name"), (clerk, only_for_admins)],
    leavers: [(leaver, admin.new_call(Server.people.set_disabled(leaver_id, true)))],
  }
}
