// A tone is one of style.css's colors, which an element takes by a class such as "tone-1".
import ../../share/deal { Side }

pub const neutral = 0

pub table of_side(side: Side?) -> Int {
  none           => neutral
  some(:house)   => 1
  some(:company) => 2
}

// How many companies can each have a tone of their own. None of them gets the house's.
pub const company_count = 6

// The first place is 0.
pub fn of_company(place: Int) -> Int { 2 + place % company_count }
