// These read the chart back, mostly on the example that a visitor sees: 40% of the door against a
// rent of $240, in 60 seats at $20.
import calls { Edit }
import test_tabs { css, open_tab }
import server/scenarios { becomes_true }
import ./helpers/accounts { joined, signed_in }
import ./helpers/examples { spring }
import ./helpers/negotiating { autumn_for }
import ./helpers/screens { company_tab, points }
import ./helpers/settling { played }
import ./main { play }
import ./runs

with scenarios, test_tabs

test "each line is drawn at the height of its amounts" {
  play(() => {
    tab = open_tab("/")
    expect tab.texts(css(".gridline"))
      == ["-$400", "-$200", "$0", "$200", "$400", "$600", "$800", "$1,000"]

    // From the top, $1,000 is at 0, $0 at 71.43, and -$400 at 100.
    expect points(tab, "House, the door split", [0, 30, 60])
      == ["0.00,71.43", "50.00,54.29", "100.00,37.14"]
    expect points(tab, "Company, the door split", [0, 60]) == ["0.00,71.43", "100.00,20.00"]
    expect points(tab, "House, the flat fee", [0, 60]) == ["0.00,54.29", "100.00,54.29"]
    expect points(tab, "Company, the flat fee", [0, 12, 60])
      == ["0.00,88.57", "20.00,71.43", "100.00,2.86"]
    expect tab.attribute(css(".gridline.zero"), "style")?.contains("top: 71.4") == true
  })
}

test "the legend has each line's color, and only the previous deal is faint" {
  play(() => {
    tab = open_tab("/")
    for (look, label) in [
      (".tone-1:not(.faint)", "House, the door split"),
      (".tone-2:not(.faint)", "Company, the door split"),
      (".tone-1.faint", "House, the flat fee"),
      (".tone-2.faint", "Company, the flat fee"),
    ] {
      expect tab.texts(css(".legend li{look}")) == [label]
      expect tab.attribute(css("polyline{look}"), "data-line") == some(label)
    }
  })
}

test "the sizes at which the newer deal wins are shaded and listed" {
  play(() => {
    tab = open_tab("/")
    expect tab.attribute(css(".band.tone-2"), "style") == some("left: 0%; width: 49.17%;")
    expect tab.attribute(css(".band.tone-1"), "style") == some("left: 50.83%; width: 49.17%;")
    expect tab.texts(css(".band.tone-2 > span > *")) == ["0–29", "company gains"]
    expect tab.texts(css(".band.tone-1 > span > *")) == ["31–60", "house gains"]
    expect tab.texts(css(".findings li")) == [
      "0–29 tickets: the door split beats the flat fee for the company.",
      "30 tickets: the door split pays the same as the flat fee.",
      "31–60 tickets: the door split beats the flat fee for the house.",
      "The company never owes more than the tickets bring in.",
    ]
  })
}

test "the slider picks the audience whose amounts are shown" {
  play(() => {
    tab = open_tab("/")
    tab.type("Tickets sold", "10")
    expect tab.is_visible("With 10 of 60 seats sold")
    expect tab.texts(css(".readout .amount")) == ["$80", "$120", "$200"]
    expect tab.texts(css(".readout .change"))
      == ["$160 less than the flat fee", "$160 more than the flat fee", "10 × $20"]
    expect tab.texts(css(".readout .total"))
      == ["$640 over 8 shows", "$960 over 8 shows", "$1,600 over 8 shows"]
  })
}

test "the marker and its dots stand at the chosen audience, above that size's label" {
  play(() => {
    tab = open_tab("/")
    tab.type("Tickets sold", "30")
    expect tab.attribute(css(".ticks span", text: "30"), "style") == some("left: 50%;")
    expect tab.attribute(css(".marker"), "style") == some("left: 50%;")
    expect tab.attribute(css(".marker .tone-1"), "style") == some("top: 54.29%;")  // $240
    expect tab.attribute(css(".marker .tone-2"), "style") == some("top: 45.71%;")  // $360
  })
}

test "pressing on the chart moves the marker there" {
  play(() => {
    tab = open_tab("/")
    tab.point_at(css(".plot"), tab.bounding_box(css(".plot")).width / 4.0, 50.0)
    tab.pointer_down()
    tab.pointer_up()
    expect tab.value("Tickets sold") == "15" and tab.is_visible("With 15 of 60 seats sold")
  })
}

test "a mouse moves the marker as it's pressed, in any direction, and not once it's let go" {
  play(() => {
    tab = open_tab("/")
    width = tab.bounding_box(css(".plot")).width
    tab.point_at(css(".plot"), width / 4.0, 10.0)
    tab.pointer_down()
    expect tab.value("Tickets sold") == "15"
    tab.point_at(css(".plot"), width / 3.0, 200.0)
    expect tab.value("Tickets sold") == "20"
    tab.pointer_up()
    tab.point_at(css(".plot"), width / 2.0, 50.0)
    expect tab.value("Tickets sold") == "20"

    // Nor does a press that began elsewhere.
    tab.hover(css(".legend"))
    tab.pointer_down()
    tab.point_at(css(".plot"), width / 2.0, 50.0)
    tab.pointer_up()
    expect tab.value("Tickets sold") == "20"
  })
}

test "the marker stays on the chart if the house takes seats away while a company is looking" {
  play(() => {
    house = signed_in("admin")
    var larger = spring()
    larger.room.seats = 500
    run_id = house.send(Server.runs.post(larger))
    tab = joined("ann").open_tab("/runs/{run_id}")
    _ = house.send(Server.runs.update(run_id, Edit.of(larger, spring())))
    expect becomes_true(5s, () => tab.is_visible("With 60 of 60 seats sold"))
    expect tab.attribute(css(".marker"), "style") == some("left: 100%;")
    expect tab.count(css(".marker i")) == 2

    _ = house.send(Server.runs.update(run_id, Edit.of(spring(), larger)))
    expect becomes_true(5s, () => tab.is_visible("With 333 of 500 seats sold"))
    expect tab.value("Tickets sold") == "333"
  })
}

test "the form and the chart both follow the marker into a smaller room, and back" {
  play(() => {
    autumn = autumn_for(played().0)
    tab = company_tab(autumn)
    tab.type("Flat rent", "300")
    tab.type("Tickets sold", "50")
    for (seats, tickets, company) in [(60, 50, "$700"), (30, 30, "$300"), (60, 50, "$700")] {
      was = autumn.house.send(Server.runs.one(autumn.run_id)).listing
      var resized = copy was
      resized.room.seats = seats
      _ = autumn.house.send(Server.runs.update(autumn.run_id, Edit.of(was, resized)))
      expect becomes_true(5s, () => tab.is_visible("With {tickets} of {seats} seats sold"))
      expect tab.value("Tickets sold") == "{tickets}"
      expect tab.texts(css(".typed-amounts dd")) == ["{tickets} tickets", "$300", company]
      expect tab.texts(css(".readout .amount"))[..2] == ["$300", company]
    }
  })
}
