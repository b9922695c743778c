// Plays the example in README.md, step by step, and reads back each figure that it gives.
import test_tabs { css, open_tab }
import server/scenarios { wait }
import ./helpers/accounts { join_by_form, sign_in_by_form }
import ./helpers/screens { column, count_show, debt, pay, totals }
import ./main { play }

with scenarios, test_tabs

test "a deal goes from start to finish as README.md shows" {
  play(() => {
    house = open_tab("/")
    sign_in_by_form(house, "admin", "a-password")
    house.click("Post a run")
    house.type("Title", "Opening weekend")
    for day in ["Opens", "Closes"] { house.type(day, "2027-03-01") }
    house.type("Performances", "2")
    house.type("Seats", "60")
    house.type("Ticket price", "20")
    house.click("Post to the board")

    ann = open_tab("/", browser: "private")
    join_by_form(ann, "Ann")
    ann.click("Opening weekend")
    ann.type("Flat rent", "300")
    expect ann.texts(css(".typed-amounts dd")) == ["40 tickets", "$300", "$500"]
    ann.click("Send offer")

    house.click("Board")
    house.click("Ann, for Opening weekend")
    house.click("Counter")
    house.type("Flat rent", "100")
    house.type("House share", "25")
    house.type("Minimum", "250")
    house.click("Send offer")

    wait(5s)
    expect ann.texts(css(".findings li")) == [
      "0–39 tickets: offer 2 beats offer 1 for the company.",
      "40 tickets: offer 2 pays the same as offer 1.",
      "41–60 tickets: offer 2 beats offer 1 for the house.",
      "The company needs 13 tickets to cover what it owes the house.",
    ]
    ann.type("Tickets sold", "50")
    expect ann.texts(css(".readout .amount")) == ["$350", "$650", "$1,000"]
    ann.click("Accept")
    ann.click("Accept and book")

    wait(5s)
    count_show(house, 1, 5, by_company: 20)
    count_show(house, 2, 50)
    expect column(house, 4, within: ".shows") == ["$500", "$1,000"]
    expect column(house, 5, within: ".shows") == ["$250", "$350"]
    expect column(house, 6, within: ".shows") == ["$250", "$650"]
    expect totals(house) == ["$600", "$900", "$1,500"] and debt(house) == "The house owes Ann $500."

    house.click("Send statement")
    wait(5s)
    ann.click("Confirm")
    ann.click("Confirm the counts")
    expect ann.texts(css(".settlement-summary .badge")) == ["Payment due"]
    pay(house, "house", "500")
    wait(5s)
    for tab in [house, ann] {
      expect tab.texts(css(".settlement-summary .badge")) == ["Settled"]
    }
  })
}
