import messages
import ../../share/deal { Fee }

with Intl = messages.English {}

test dollars {
  0              => "$0"
  0.05           => "$0.05"
  -0.05          => "-$0.05"
  17.50          => "$17.50"
  -250           => "-$250"
  -1_249.99      => "-$1,249.99"
  219_000_000.01 => "$219,000,000.01"
}

test percent {
  0     => "0%"
  0.01  => "0.01%"
  12.5  => "12.5%"
  33.33 => "33.33%"
  99.99 => "99.99%"
  100   => "100%"
}

test "an amount reads back as itself, to the cent" (cents: i32) {
  amount = Usd.units(cents)
  expect Usd.read(dollars(amount).replace("$", "").replace(",", "")) == amount
}

test "every percentage that can be offered reads back as itself" {
  for hundredths in 0..=10_000 {
    share = Hundredths.units(hundredths)
    expect Hundredths.read(percent(share).replace("%", "")) == share
  }
}

fn terms_of(rent: Fee, share: Percent, minimum: Fee) -> Text {
  terms(Deal { rent, percent: share, minimum })
}

test terms_of {
  0, 0, 0          => "nothing"
  0, 0, 250        => "a $250 minimum"
  0, 33.33, 0      => "33.33% of the door"
  0, 33.33, 250    => "33.33% of the door, at least $250"
  99.50, 0, 0      => "$99.50 rent"
  99.50, 0, 250    => "$99.50 rent, at least $250"
  99.50, 33.33, 0  => "$99.50 rent + 33.33% of the door"
  0.01, 0.02, 0.03 => "$0.01 rent + 0.02% of the door, at least $0.03"
}

test change_from {
  0, "offer 1"     => "Same as offer 1"
  0.01, "offer 1"  => "$0.01 more than offer 1"
  -0.01, "offer 1" => "$0.01 less than offer 1"
}

test tickets {
  0     => "0 tickets"
  1     => "1 ticket"
  1_800 => "1,800 tickets"
}

test ticket_range {
  0, 0  => "0 tickets"
  1, 1  => "1 ticket"
  1, 60 => "1–60 tickets"
}
