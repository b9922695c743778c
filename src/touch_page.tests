// A finger on a chart, which may be there to move the marker or only to scroll. These run in a real
// browser.
import test_tabs { BrowserTab, css, open_blank_tab }
import server/scenarios { TestClient, anonymous }
import ../share/deal { Deal }
import ./helpers/examples { door_split }
import ./helpers/negotiating { autumn_for, proposing }
import ./helpers/settling { count_all, played }
import ./main { play }

with scenarios, test_tabs

fn phone(client: TestClient, address: Str) -> BrowserTab {
  blank = open_blank_tab(browser: "phone")
  blank.add_touch_screen()
  tab = client.open_tab(address, browser: "phone")
  tab.resize(390, 844)
  tab
}

fn marker(tab: BrowserTab) -> Text { tab.value("Tickets sold") }

// Puts a finger on the chart, this far from the window's left, and returns that point of the chart.
fn touch(tab: BrowserTab, from_left: F64) -> (F64, F64) {
  (x, y) = (from_left - tab.bounding_box(css(".plot")).x, 20.0)
  tab.finger_down(css(".plot"), x, y)
  (x, y)
}

// Slides a finger by this much, and returns whether the page scrolled.
fn slide(tab: BrowserTab, from_left: F64, right: F64, down: F64) -> Bool {
  (x, y) = touch(tab, from_left)
  top = tab.bounding_box(css(".plot")).y
  tab.finger_move(css(".plot"), x + right, y + down)
  tab.finger_up()
  tab.bounding_box(css(".plot")).y != top
}

test "a swipe up leaves the marker alone, and a tap or a sideways drag moves it" {
  set_time_limit(2m)
  play(() => {
    spring = played().0
    count_all(spring)
    autumn = autumn_for(spring)
    rent = Deal { rent: 350, percent: 0, minimum: 0 }
    autumn.company.send(proposing(autumn.company, autumn.run_id, rent))
    autumn.house.send(autumn.countering(door_split))
    tab = phone(autumn.company, "/runs/{autumn.run_id}")

    expect slide(tab, 300.0, 0.0, -150.0) and marker(tab) == "32"
    expect tab.texts(css(".readout .tone-1 dd"))[..2] == ["$320", "$30 less than offer 1"]

    _ = touch(tab, 300.0)
    tab.finger_up()
    expect marker(tab) == "49" and tab.texts(css(".readout .tone-1 .amount")) == ["$490"]

    expect not slide(tab, 300.0, 80.0, 0.0) and marker(tab) == "60"
    expect slide(tab, 300.0, 0.0, -150.0) and marker(tab) == "60"
  })
}

test "a swipe leaves the marker alone on the house's two charts, and on a first offer's" {
  set_time_limit(2m)
  play(() => {
    spring = played().0
    count_all(spring)
    (autumn, winter) = (autumn_for(spring), autumn_for(spring))
    autumn.company.send(proposing(autumn.company, autumn.run_id, door_split))
    tab = match each("negotiation", "offers", "first offer") {
      "negotiation" => phone(autumn.house, "/runs/{autumn.run_id}/with/{autumn.company_id()}")
      "offers" => phone(autumn.house, "/runs/{autumn.run_id}")
      else => phone(winter.company, "/runs/{winter.run_id}")
    }

    expect slide(tab, 300.0, 0.0, -150.0)
    expect marker(tab) == "32"
  })
}

test "the marker follows a sideways drag as it goes, but not a finger that has only landed" {
  set_time_limit(2m)
  play(() => {
    tab = phone(anonymous(), "/")
    y = touch(tab, 300.0).1
    expect marker(tab) == "40"
    tab.finger_move(css(".plot"), 0.0, y)
    expect marker(tab) == "0"
    tab.finger_move(css(".plot"), tab.bounding_box(css(".plot")).width / 2.0, y)
    expect marker(tab) == "30"
  })
}

// ## Any touch

// These keep the finger on the screen.
type Across = Int where 140 <= it <= 250
type Reach = Int where -120 <= it <= 120
type Wobble = Int where -14 <= it <= 14

// A finger lands, slips sideways a little as real ones do, and then slides.
data Stroke { from_left: Across, wobble: Wobble, right: Reach, down: Reach }

type Strokes = List<Stroke> where 1 <= it.size <= 6

fn play_strokes(strokes: [Stroke]) {
  play(() => {
    tab = phone(anonymous(), "/")
    for stroke in strokes {
      tab.hover(css(".plot"))
      tab.scroll_by(css(".plot"), 0.0, tab.bounding_box(css(".plot")).y - 400.0)
      before = marker(tab)
      (x, y) = touch(tab, F64(stroke.from_left))
      plot = tab.bounding_box(css(".plot"))
      tab.finger_move(css(".plot"), x + F64(stroke.wobble), y)
      end = x + F64(stroke.wobble + stroke.right)
      tab.finger_move(css(".plot"), end, y + F64(stroke.down))
      tab.finger_up()

      // The browser decides which slants scroll. A stroke that's mostly sideways never does.
      if tab.bounding_box(css(".plot")).y != plot.y {
        expect marker(tab) == before
      } else if stroke.down == 0 or stroke.right.abs() > 2 * stroke.down.abs() + 30 {
        expect marker(tab) == "{(end / plot.width * 60.0).round().to_int_clamped(0, 60)}"
      }
    }
  })
}

test "a touch that scrolls leaves the marker, and a sideways one puts it under the finger" (
  strokes: Strokes,
) {
  set_time_limit(5m)
  play_strokes(strokes)
}

test "so does each slant, after a slip of any size" {
  set_time_limit(5m)
  wobble = each<Wobble>(0, 7, -14)
  slants: List<(Reach, Reach)> = [
    (0, -120), (0, 0), (40, 120), (-120, 0), (-90, -100), (120, 30), (0, 60), (0, -16),
  ]
  play_strokes(slants.map(((right, down)) => Stroke { from_left: 200, wobble, right, down }))
}
