// What an earlier release saved, when the two sides shared 100 offers.
import test_tabs { css }
import server/backend
import server/private_rows { Private }
import server/rules
import server/saved_state
import server/scenarios { kill, main_host, start }
import ./access
import ./helpers/examples { higher_rent, mixed }
import ./helpers/negotiating { Parties, first_offer }
import ./helpers/refusals { none_left }
import ./helpers/screens { company_tab, offer_buttons }
import ./main { play }
import ./state { database }
import ./talks { Offer, Talks }

with scenarios, test_tabs

// Stops the server, and repeats the company's latest offer in its store until there are 100.
fn fill_to_100(ann: Parties) {
  (id, count) = (ann.company_id(), ann.now().offers.size)
  kill()
  main_host().run_function(() => {
    with saved_state.Store = database.open_in("data", state.store_options) {
      for _ in count..100 {
        database.change(rules.no_caller(), (db, tx) => {
          saved_state.act_as(edit tx, id)
          was = access.talks_with(db, backend.fake_user(id), ann.run_id, id).talks
          latest = Offer { ..was.latest, sent_at: tx.now }
          longer = Talks { earlier: was.earlier + [was.latest], latest }
          db.talks.put((ann.run_id, id), Private(id, longer))
        })
      }

      database.close()
    }
  })

  start([])
}

test "a company that had used all 100 offers keeps them, and can accept the house's counter" {
  play(() => {
    ann = first_offer()
    fill_to_100(ann)
    tab = company_tab(ann)
    expect tab.count(css(".history li")) == 100 and offer_buttons(tab) == ["Withdraw"]
    expect ann.company.send(ann.countering(mixed)) fails e and e.message == none_left

    ann.house.send(ann.countering(higher_rent))
    ann.company.send(ann.answering_offer(:accepted))
    tab.reload()
    expect tab.is_visible("You accepted offer 101. The run is booked for ann.")
  })
}

test "if the house had sent 10 of the 100, it has 40 more" {
  play(() => {
    ann = first_offer()
    ann.send_offers(:house, 10)
    ann.send_offers(:company, 1)
    fill_to_100(ann)
    ann.send_offers(:house, 40)
    expect ann.house.send(ann.countering(higher_rent)) fails e and e.message == none_left
  })
}
