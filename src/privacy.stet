// Proves that what a company is sent doesn't depend on its rivals' talks or settlements. Each
// function calls one export in two worlds that differ only by a secret, and claims that the reply
// or the refusal is the same. Nothing calls this code. Add a function for each new export about
// runs or offers that a company can call.
//
// A proof can't follow an index into two worlds, so `negotiations.list_in` has a claim of its own.
import calls { Seen }
import server/backend { Now, ServerZone, Tx, User }
import server/members { Members }
import server/private_rows { Private }
import ./audiences
import ./ledger { Ledger, Statement, Verdict }
import ./negotiations { Position }
import ./offers { Proposal }
import ./runs { Run }
import ./settlements
import ./state { State }
import ./talks { Answer, Talks }

// Two versions of a rival's talks for a run and of their settlement, where none means that it has
// made no offer, or that nothing has been recorded.
pub data Secret { run_id: Text, rival_id: Text, talks: [Talks?; 2], ledgers: [Ledger?; 2] }

// This doesn't call `roles` or `access`, or a mistake there would change the rule with the code.
fn Secret.is_kept_from(self, user: User) -> Bool { user.role < 1 and user.id != @rival_id }

// Everyone else's account is a secret too, such as whether it's disabled.
fn differ_only_in_others(accounts: [Members; 2], user: User) -> Bool {
  accounts[0].get(user.id) == accounts[1].get(user.id)
}

type World = Int where 0 <= it <= 1

fn Secret.put(self, edit db: State, world: World) {
  key = (@run_id, @rival_id)
  if @talks[world] is some(row) {
    db.talks.put(key, Private(@rival_id, row))
  } else {
    db.talks.remove(key)
  }

  if @ledgers[world] is some(row) {
    db.ledgers.put(key, Private(@rival_id, row))
  } else {
    db.ledgers.remove(key)
  }
}

type Outcome<T, E> = replied(T) | refused(E)

fn outcome<T, E>(call: fn() -> T fails E) -> Outcome<T, E> {
  :replied(call() catch refusal { return :refused(refusal) })
}

// ## Queries

pub fn board_keeps_secret(edit db: State, user: User, now: Now, secret: Secret) -> ProofOnly<Bool>
    fails nothing {
  claim result

  if not secret.is_kept_from(user) { return proof_only(true) }
  secret.put(edit db, 0)
  first = outcome(() => runs.board(user, db, now))
  secret.put(edit db, 1)
  second = outcome(() => runs.board(user, db, now))
  proof_only(identical(first, second))
}

pub fn run_keeps_secret(
  edit db: State,
  user: User,
  now: Now,
  id: Text,
  secret: Secret,
) -> ProofOnly<Bool> fails nothing {
  claim result

  if not secret.is_kept_from(user) { return proof_only(true) }
  secret.put(edit db, 0)
  first = outcome(() => runs.one(user, db, now, id))
  secret.put(edit db, 1)
  second = outcome(() => runs.one(user, db, now, id))
  proof_only(identical(first, second))
}

pub fn for_run_keeps_secret(
  edit db: State,
  accounts: [Members; 2],
  user: User,
  now: Now,
  run_id: Text,
  secret: Secret,
) -> ProofOnly<Bool> fails nothing {
  claim result

  if not secret.is_kept_from(user) { return proof_only(true) }
  if not differ_only_in_others(accounts, user) { return proof_only(true) }
  secret.put(edit db, 0)
  first = outcome(() => negotiations.for_run_in(db, accounts[0], user, now, run_id))
  secret.put(edit db, 1)
  second = outcome(() => negotiations.for_run_in(db, accounts[1], user, now, run_id))
  proof_only(identical(first, second))
}

pub fn mine_keeps_secret(
  edit db: State,
  user: User,
  now: Now,
  zone: ServerZone,
  run_id: Text,
  secret: Secret,
) -> ProofOnly<Bool> fails nothing {
  claim result

  if not secret.is_kept_from(user) { return proof_only(true) }
  secret.put(edit db, 0)
  first = outcome(() => negotiations.mine(user, db, now, zone, run_id))
  secret.put(edit db, 1)
  second = outcome(() => negotiations.mine(user, db, now, zone, run_id))
  proof_only(identical(first, second))
}

pub fn negotiation_keeps_secret(
  edit db: State,
  accounts: [Members; 2],
  user: User,
  now: Now,
  zone: ServerZone,
  key: (Text, Text),
  secret: Secret,
) -> ProofOnly<Bool> fails nothing {
  claim result

  if not secret.is_kept_from(user) { return proof_only(true) }
  if not differ_only_in_others(accounts, user) { return proof_only(true) }
  secret.put(edit db, 0)
  first = outcome(() => negotiations.one_in(db, accounts[0], user, now, zone, key.0, key.1))
  secret.put(edit db, 1)
  second = outcome(() => negotiations.one_in(db, accounts[1], user, now, zone, key.0, key.1))
  proof_only(identical(first, second))
}

pub fn past_keeps_secret(edit db: State, user: User, secret: Secret) -> ProofOnly<Bool>
    fails nothing {
  claim result

  if not secret.is_kept_from(user) { return proof_only(true) }
  secret.put(edit db, 0)
  first = outcome(() => audiences.past(user, db))
  secret.put(edit db, 1)
  second = outcome(() => audiences.past(user, db))
  proof_only(identical(first, second))
}

// ## Mutations

// What a mutation edits. Each world needs its own.
pub data Change { db: State, tx: Tx }

// Makes `other` the same as `one`, apart from the secret.
fn Secret.split(self, edit one: Change, edit other: Change) {
  other = copy one
  @put(edit one.db, 0)
  @put(edit other.db, 1)
}

pub fn propose_keeps_secret(
  edit one: Change,
  edit other: Change,
  user: User,
  seen: Seen<Run>,
  proposal: Proposal,
  secret: Secret,
) -> ProofOnly<Bool> fails nothing {
  claim result

  if not secret.is_kept_from(user) { return proof_only(true) }
  secret.split(edit one, edit other)
  first = outcome(() => offers.propose(user, edit one.db, edit one.tx, seen, proposal))
  second = outcome(() => offers.propose(user, edit other.db, edit other.tx, seen, proposal))
  proof_only(identical(first, second))
}

pub fn counter_keeps_secret(
  edit one: Change,
  edit other: Change,
  user: User,
  seen: Seen<Position>,
  proposal: Proposal,
  secret: Secret,
) -> ProofOnly<Bool> fails nothing {
  claim result

  if not secret.is_kept_from(user) { return proof_only(true) }
  secret.split(edit one, edit other)
  first = outcome(() => offers.counter(user, edit one.db, edit one.tx, seen, proposal))
  second = outcome(() => offers.counter(user, edit other.db, edit other.tx, seen, proposal))
  proof_only(identical(first, second))
}

pub fn answer_keeps_secret(
  edit one: Change,
  edit other: Change,
  user: User,
  seen: Seen<Position>,
  given: Answer,
  secret: Secret,
) -> ProofOnly<Bool> fails nothing {
  claim result

  if not secret.is_kept_from(user) { return proof_only(true) }
  secret.split(edit one, edit other)
  first = outcome(() => offers.answer(user, edit one.db, edit one.tx, seen, given))
  second = outcome(() => offers.answer(user, edit other.db, edit other.tx, seen, given))
  proof_only(identical(first, second))
}

pub fn verdict_keeps_secret(
  edit one: Change,
  edit other: Change,
  user: User,
  run_id: Text,
  seen: Seen<Statement>,
  verdict: Verdict,
  secret: Secret,
) -> ProofOnly<Bool> fails nothing {
  claim result

  if not secret.is_kept_from(user) { return proof_only(true) }
  secret.split(edit one, edit other)
  first = outcome(() => settlements.answer(user, edit one.db, edit one.tx, run_id, seen, verdict))
  second =
    outcome(() => settlements.answer(user, edit other.db, edit other.tx, run_id, seen, verdict))
  proof_only(identical(first, second))
}
