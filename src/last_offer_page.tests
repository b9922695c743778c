// What each side is told at the limit on offers, compared with what the server then allows.
import test_tabs { BrowserTab, css }
import server/scenarios { checkpoint, last_as_reply, wait }
import ./examples { flat_rent }
import ./main { play }
import ./negotiation_page { company_tab, house_tab }
import ./offers { first_offer }

with scenarios, test_tabs

fn invites_an_offer(tab: BrowserTab) -> Bool {
  ["Counter", "Revise", "Make a new offer"].any(label => tab.is_visible(label))
}

test "a button, a question, a sentence or a mail promises another offer just when one is taken" {
  set_time_limit(2m)
  play(() => {
    (ann, count, verb) = (first_offer(), each(99, 100), each("Decline", "Withdraw"))
    ann.fill_to(count)
    tabs = [house_tab(ann), company_tab(ann)]
    var promises = tabs.map(tab => invites_an_offer(tab))

    wait(10s)
    (answerer, since) = (tabs[if verb == "Decline" { 0 } else { 1 }], checkpoint())
    answerer.click(verb)
    promises.push(answerer.has_text(css("dialog"), "can send"))
    answerer.click("{verb} it")
    wait(10s)
    for tab in tabs {
      promises += [invites_an_offer(tab), tab.has_text(css("main"), "can send")]
    }

    if verb == "Decline" {
      promises.push(
        last_as_reply(since.outgoing_calls("MAIL ann@example.com")).contains("can send")
      )
    }

    is_taken = ann.house.post_call(ann.countering(flat_rent)).status() == 200
    expect is_taken == (count < 100)
    expect promises == List.filled(promises.size, is_taken)
  })
}
