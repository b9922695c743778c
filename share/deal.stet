// A deal, and how it divides one performance's ticket income. Every figure that the page shows for
// a deal comes from `split`.
import ./listing { Room, Usd }

pub type Side = house | company

pub fn Side.other(self) -> Side {
  claim result != self

  if self is :house { :company } else { :house }
}

pub type Fee = Usd where 0 <= it <= 100_000, "Enter an amount from $0 to $100,000."

pub type Hundredths = Decimal(2)
pub type Percent = Hundredths where 0 <= it <= 100, "Enter a percentage from 0 to 100."

// The house gets the rent and its percentage of ticket income, or the minimum if that's more.
pub data Deal { rent: Fee, percent: Percent, minimum: Fee }

// How many tickets are sold for one performance.
pub type Audience = Int where 0 <= it <= 500

// The company's amount is negative when it owes the house more than the tickets brought in.
pub type Split { pub readonly income: Usd, pub readonly house: Usd, pub readonly company: Usd }
  claim @house + @company == @income

pub fn Split.share(self, side: Side) -> Usd {
  claim result == match side {
    :house => @house
    :company => @company
  }

  if side is :house { @house } else { @company }
}

// The totals for a run whose performances all sell alike.
pub fn Split.times(self, performances: listing.Performances) -> Split {
  claim result.income == @income * performances and result.house == @house * performances

  Split {
    income: @income * performances,
    house: @house * performances,
    company: @company * performances,
  }
}

pub fn Deal.split(self, room: Room, audience: Audience) -> Split {
  claim never panics
  claim result.income == room.ticket_price * audience
  claim result.house + result.company == room.ticket_price * audience
  claim result.house.units
    == max(@minimum.units, @rent.units + result.income.units * @percent.units / 10_000)

  // The house is never short of what it was promised, and the company never loses more than the
  // rent or the minimum.
  claim result.house >= @rent and result.house >= @minimum
  claim result.company >= -@rent or result.company >= -@minimum

  income: Usd = room.ticket_price * audience
  door_share = Usd.units(income.units * @percent.units / 10_000)
  house: Usd = max(@rent + door_share, @minimum)
  Split { income, house, company: income - house }
}

// What one side gets at each audience size, from an empty room to a full one.
pub fn Deal.shares(self, room: Room, side: Side) -> List<Usd> {
  claim result.size == room.seats + 1
  claim every audience in 0..=room.seats { result[audience] == @split(room, audience).share(side) }

  List.filled_by(room.seats + 1, audience => @split(room, audience).share(side))
}

// Nobody has a reason to turn a customer away, even for a cent of rounding.
pub proof fn another_ticket_hurts_nobody(deal: Deal, room: Room, fewer: Audience, more: Audience) {
  require fewer <= more
  claim deal.split(room, fewer).house <= deal.split(room, more).house
  claim deal.split(room, fewer).company <= deal.split(room, more).company
}

// A small enough share rounds down to nothing, so this doesn't just look for three zeros.
pub fn Deal.pays_nothing(self, room: Room) -> Bool {
  claim result == every audience in 0..=room.seats { @split(room, audience).house == 0 }

  @split(room, room.seats).house == 0
}

// The smallest audience at which the company doesn't lose money, if the room can hold it.
pub fn Deal.break_even(self, room: Room) -> Audience? {
  claim if result is some(needed) { needed <= room.seats and @split(room, needed).company >= 0 }
  claim every audience in 0..(result else room.seats + 1) { @split(room, audience).company < 0 }

  for audience in 0..=room.seats {
    if @split(room, audience).company >= 0 { return audience }
  }

  none
}
