// A name or a title mustn't push anything else out of view. These run in a real browser.
import test_tabs { BrowserTab, css }
import server/scenarios
import ../share/listing { Listing }
import ./account { signed_in }
import ./examples { flat_rent, mixed, spring }
import ./main { play }
import ./offers { bid }
import ./runs

with scenarios, test_tabs

fn cells_in_view(tab: BrowserTab, width: Int) -> Int {
  tab.bounding_boxes(css("tbody td")).count(box => box.x >= 0.0 and box.x + box.width <= F64(width))
}

test "a name of 100 W's and a title of 80 leave every column in view, for both companies" {
  set_time_limit(2m)
  play(() => {
    (house, width) = (signed_in("admin"), each(1_280, 390))
    run_id = house.send(Server.runs.post(Listing { ..spring(), title: "W".repeat(80) }))
    bid(house, run_id, "ann", flat_rent).rename_company("W".repeat(100))
    _ = bid(house, run_id, "bo", mixed)
    tab = house.open_tab(each<Text>("/runs/{run_id}", "/negotiations"))
    tab.resize(width, 800)
    expect cells_in_view(tab, width) == 12
  })
}
