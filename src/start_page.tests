// Where each chart's marker starts, and what's said of it.
import test_tabs { BrowserTab, css }
import server/scenarios { wait }
import ./helpers/examples { door_split, flat_rent, slot, sold }
import ./helpers/negotiating { Parties, autumn_for, bid, proposing }
import ./helpers/screens { company_tab, house_tab, offers_tab, points }
import ./helpers/settling {
  answering_statement, count_all, paying, played, recording, sending, two_companies_played,
}
import ./main { play }

with scenarios, test_tabs

// The slider's value, and the sentence by it if there's one.
fn marker(tab: BrowserTab) -> List<Text> {
  [tab.value("Tickets sold")] + tab.texts(css(".past-shows"))
}

const from_spring: List<Text> = ["32", "8 past shows sold 54% of their seats."]
const from_corrected_spring: List<Text> = ["27", "8 past shows sold 45% of their seats."]

test "with no show counted, every chart starts at two thirds and says nothing of it" {
  play(() => {
    spring = played().0
    if each(false, true) { spring.house.send(recording(spring, 1, :cancelled)) }
    autumn = autumn_for(spring)
    tab = company_tab(autumn)
    expect marker(tab) == ["40"]
    tab.type("Flat rent", "350")
    tab.click("Send offer")
    for other in [tab, offers_tab(autumn), house_tab(autumn)] { expect marker(other) == ["40"] }
  })
}

test "every chart starts at what past shows drew, and the amounts follow it" {
  play(() => {
    spring = played().0
    count_all(spring)
    autumn = autumn_for(spring)
    tab = company_tab(autumn)
    expect marker(tab) == from_spring and tab.is_visible("With 32 of 60 seats sold")
    tab.type("House share", "50")
    expect tab.texts(css(".typed-amounts dd")) == ["32 tickets", "$320", "$320"]
    tab.click("Send offer")
    expect autumn.now().summary.position.deal == door_split

    offers = offers_tab(autumn)
    expect offers.texts(css("thead th"))[3..] == ["Empty room", "At 32 tickets", "Full room"]
    expect offers.texts(css("tbody td"))[3..] == ["$0", "$320", "$600"]
    for other in [tab, offers, house_tab(autumn), company_tab(autumn)] {
      expect marker(other) == from_spring
    }
  })
}

test "the start follows each count and each clearing, in a room of any size" {
  play(() => {
    spring = played().0
    autumn = autumn_for(spring)
    spring.house.send(recording(spring, 1, sold(25, by_company: 15)))
    spring.house.send(recording(spring, 2, :cancelled))
    sentence = "1 past show sold 66% of its seats."
    expect marker(company_tab(autumn)) == ["40", sentence]
    expect marker(company_tab(autumn_for(spring, seats: 500))) == ["333", sentence]
    expect marker(company_tab(autumn_for(spring, seats: 1))) == ["0", sentence]

    spring.house.send(recording(spring, 3, sold(0)))
    expect marker(company_tab(autumn)) == ["20", "2 past shows sold 33% of their seats."]
    spring.house.send(recording(spring, 1, :uncounted))
    expect marker(company_tab(autumn)) == ["0", "1 past show sold 0% of its seats."]
    spring.house.send(recording(spring, 3, :uncounted))
    expect marker(company_tab(autumn)) == ["40"]
  })
}

test "the house goes by every company's shows, even a disabled one's, and a company by its own" {
  play(() => {
    (spring, march) = two_companies_played()
    autumn = autumn_for(spring)
    autumn.company.send(proposing(autumn.company, autumn.run_id, flat_rent))
    from_both: List<Text> = ["41", "10 past shows sold 69% of their seats."]
    expect marker(offers_tab(autumn)) == from_both and marker(house_tab(autumn)) == from_both

    expect marker(company_tab(autumn)) == from_spring
    expect marker(company_tab(Parties { ..march, run_id: autumn.run_id }))
      == ["52", "2 past shows sold 87% of their seats."]
    expect marker(company_tab(bid(autumn.house, autumn.run_id, "cy", flat_rent))) == ["40"]

    march.disable_company()
    expect marker(offers_tab(autumn)) == from_both
  })
}

test "a correction leaves a company's marker and typing alone, until it next opens the run" {
  play(() => {
    spring = played().0
    count_all(spring)
    autumn = autumn_for(spring)
    tab = company_tab(autumn)
    tab.type("Tickets sold", "50")
    tab.type("Flat rent", "350")
    spring.house.send(recording(spring, 8, sold(20)))
    wait(5s)
    expect marker(tab) == ["50", from_spring[1]] and tab.value("Flat rent") == "350"

    match each("reload", "link", "back") {
      "reload" => tab.reload()
      "link" => {
        tab.click("Board")
        tab.click("Autumn slot")
      }
      else => {
        tab.click("Board")
        tab.back()
      }
    }

    wait(5s)
    expect marker(tab) == from_corrected_spring
  })
}

test "a correction moves no marker that hasn't been touched, even once an offer is sent" {
  play(() => {
    spring = played().0
    count_all(spring)
    autumn = autumn_for(spring)
    cy = bid(autumn.house, autumn.run_id, "cy", flat_rent)
    tabs = [company_tab(autumn), offers_tab(autumn), house_tab(cy), company_tab(spring)]
    spring.house.send(recording(spring, 8, sold(20)))
    wait(5s)
    for tab in tabs { expect marker(tab) == from_spring }

    tabs[0].type("Flat rent", "350")
    tabs[0].click("Send offer")
    wait(5s)
    expect tabs[0].is_visible("Awaiting their reply")
    for tab in tabs {
      expect marker(tab) == from_spring
      tab.reload()
      expect marker(tab) == from_corrected_spring
    }
  })
}

test "statements, their answers and payments don't move the start" {
  play(() => {
    spring = played().0
    count_all(spring)
    autumn = autumn_for(spring)
    autumn.company.send(proposing(autumn.company, autumn.run_id, flat_rent))
    for step in 1..=5 {
      match step {
        1 | 3 => spring.house.send(sending(spring))
        2 => spring.company.send(answering_statement(spring, :disputed("Show 4 sold 35")))
        4 => spring.company.send(answering_statement(spring, :confirmed))
        else => spring.house.send(paying(spring, :house, 2_750))
      }

      for tab in [company_tab(autumn), offers_tab(autumn), house_tab(autumn)] {
        expect marker(tab) == from_spring
        tab.close()
      }
    }
  })
}

// The offer that a shortcut fills in, and its amounts at a chosen size and on the chart's lines.
fn figures(tab: BrowserTab) -> List<Text> {
  sizes = List.filled_by(61, size => size)
  tab.click("Some of each")
  tab.type("Tickets sold", "10")
  ["Flat rent", "House share", "Minimum"].map(field => tab.value(field))
    + tab.texts(css(".readout dd"))
    + points(tab, "House, your draft", sizes)
    + points(tab, "Company, your draft", sizes)
}

test "where the marker starts changes no offer, and no amount at any audience size" {
  play(() => {
    spring = played().0
    autumn = autumn_for(spring)
    from_40 = company_tab(autumn)
    count_all(spring)
    from_32 = company_tab(autumn)
    expect marker(from_40) == ["40"] and marker(from_32) == from_spring
    expect figures(from_32) == figures(from_40)
  })
}
