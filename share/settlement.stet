// What a booked run's shows earned each side, and who owes whom once its payments are counted.
import ./deal { Audience, Deal, Side, Split }
import ./listing { Room, Usd }

pub type Tickets = Int where 0 <= it <= 500, "Enter a whole number, from 0 to the number of seats."

// The tickets that each side sold for one show.
pub data Sales { by_house: Tickets, by_company: Tickets }
  where by_house + by_company <= 500, "Together these are more than the seats."

pub fn Sales.audience(self) -> Audience {
  claim result == @by_house + @by_company

  @by_house + @by_company
}

pub type Outcome = uncounted | cancelled | counted(Sales)

pub fn Outcome.fits(self, room: Room) -> Bool {
  :counted(sales) = self else return true
  sales.audience() <= room.seats
}

// `revision` is how often it has changed, which tells a show that was changed and changed back.
pub data Show { key number: Int, outcome: Outcome = :uncounted, revision: Int = 0 }

pub fn Show.sales(self) -> Sales? {
  if @outcome is :counted(sales) { sales } else { none }
}

// A show that's cancelled or uncounted earns and owes nothing, so it has no split.
pub fn Show.split(self, deal: Deal, room: Room) -> Split? {
  claim if @outcome is :counted(sales) {
    result == deal.split(room, sales.by_house + sales.by_company)
  } else {
    result is none
  }

  deal.split(room, (try @sales()).audience())
}

pub data Totals { income: Usd, house: Usd, company: Usd }

// The minimum and the rounding are for each show, so this can't split the whole income at once.
pub fn totals(shows: [Show], deal: Deal, room: Room) -> Totals {
  claim result.income == shows.sum(show => show.split(deal, room)?.income else 0)
  claim result.house == shows.sum(show => show.split(deal, room)?.house else 0)
  claim result.company == shows.sum(show => show.split(deal, room)?.company else 0)
  claim result.house + result.company == result.income

  var sum = Totals { income: 0, house: 0, company: 0 }
  for show in shows {
    split = show.split(deal, room) else continue
    sum.income += split.income
    sum.house += split.house
    sum.company += split.company
  }

  sum
}

// The tickets that each side sold, over the whole run.
pub data TicketsSold { by_house: Int, by_company: Int }

pub fn tickets_sold(shows: [Show]) -> TicketsSold {
  claim result.by_house == shows.sum(show => sold_by(:house, show))
  claim result.by_company == shows.sum(show => sold_by(:company, show))

  var sum = TicketsSold { by_house: 0, by_company: 0 }
  for show in shows {
    sales = show.sales() else continue
    sum.by_house += sales.by_house
    sum.by_company += sales.by_company
  }

  sum
}

pub type PaymentAmount = Usd
  where 0.01 <= it <= 1_000_000, "Enter an amount from $0.01 to $1,000,000."

pub data Payment { key number: Int, payer: Side, amount: PaymentAmount, is_void: Bool = false }

// What one side owes the other.
pub data Debt { debtor: Side, amount: Usd }

// Returns none if nothing is owed.
pub fn debt(shows: [Show], payments: [Payment], deal: Deal, room: Room) -> Debt? {
  // Paying it leaves each side with exactly its total.
  spec due = totals(shows, deal, room)
  claim in_hand(:house, shows, payments, room) + gain_from(result, :house) == due.house.units
  claim in_hand(:company, shows, payments, room) + gain_from(result, :company) == due.company.units
  claim if result is some(owed) { owed.amount > 0 }

  var held: Usd = 0  // by the house
  for show in shows {
    if show.sales() is some(sales) { held += room.ticket_price * sales.by_house }
  }

  for payment in payments {
    if payment.is_void { continue }
    if payment.payer is :company { held += payment.amount } else { held -= payment.amount }
  }

  surplus = held - totals(shows, deal, room).house
  if surplus == 0 { return none }
  Debt { debtor: if surplus > 0 { :house } else { :company }, amount: surplus.abs() }
}

// The cents that a side took for its own tickets, and has been paid, less those that it has paid.
spec fn in_hand(side: Side, shows: [Show], payments: [Payment], room: Room) -> Int {
  shows.sum(show => takings(side, show, room)) + payments.sum(payment => receipt(side, payment))
}

spec fn takings(side: Side, show: Show, room: Room) -> Int {
  room.ticket_price.units * sold_by(side, show)
}

spec fn sold_by(side: Side, show: Show) -> Int {
  :counted(sales) = show.outcome else return 0
  if side is :house { sales.by_house } else { sales.by_company }
}

spec fn receipt(side: Side, payment: Payment) -> Int {
  if payment.is_void { return 0 }
  if payment.payer == side { -payment.amount.units } else { payment.amount.units }
}

spec fn gain_from(owed: Debt?, side: Side) -> Int {
  paid = owed else return 0
  if paid.debtor == side { -paid.amount.units } else { paid.amount.units }
}
