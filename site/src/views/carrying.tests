import test_tabs { BoundingBox, BrowserTab, css, wait }
import ../rules/moves { Move }
import ./player { carry_to, open_after, open_with, save_of }

with test_tabs

test "a letter that's dropped on a house is bagged for it" {
  tab = open_after(0)
  carry_to(tab, "#house-loam")
  expect tab.texts(css(".aimed-at")) == ["Mrs. Loam"]
  tab.pointer_up()
  expect tab.texts(css(".tag")) == ["Mrs. Loam"]
  expect tab.count(css(".carried, .aimed-at")) == 0
}

test "a letter that's dropped anywhere else stays in its slot" {
  tab = open_after(0)
  carry_to(tab, "#house-loam")
  tab.point_at(css("h1"), 5.0, 5.0)
  tab.pointer_up()
  expect tab.is_visible("To sort: 2") and tab.count(css(".tag, .carried, .aimed-at")) == 0
}

test "Escape calls off a drag" {
  tab = open_after(0)
  carry_to(tab, "#house-loam")
  tab.press("escape")
  tab.pointer_up()
  expect tab.is_visible("To sort: 2") and tab.count(css(".tag, .carried, .aimed-at")) == 0
}

test "a letter that's dropped on someone who has sent it back stays in its slot" {
  flings = List.filled(3, Move.fling)
  tab = open_with([Move.bag(:room, :dora)] + flings)
  tab.click("The widow near the mill, Nether Sallow")
  carry_to(tab, "#house-dora")
  tab.pointer_up()
  expect tab.is_disabled("Has sent this back once") and tab.count(css(".tag")) == 0
}

fn carry_by_finger_to(tab: BrowserTab, selector: Str) {
  tab.resize(1280, 800)
  wait(1s)
  tab.finger_down(css(".grip"), 100.0, 100.0)
  wait(1s)
  tab.finger_move(css(selector), 30.0, 15.0)
  wait(100ms)
}

test "a finger can carry a letter to a house" {
  tab = open_after(0)
  carry_by_finger_to(tab, "#house-loam")
  tab.finger_up()
  expect tab.texts(css(".tag")) == ["Mrs. Loam"]
}

test "a touch that's interrupted over a house bags nothing" {
  tab = open_after(0)
  carry_by_finger_to(tab, "#house-loam")
  expect tab.texts(css(".aimed-at")) == ["Mrs. Loam"]
  tab.cancel_touch()
  expect tab.is_visible("To sort: 2") and tab.count(css(".tag, .carried, .aimed-at")) == 0
}

// Holds the letter over Mrs. Loam's house, in a window that's short enough to scroll.
fn hold_over_loam(tab: BrowserTab) {
  tab.resize(1280, 500)
  wait(1s)
  tab.point_at(css(".grip"), 100.0, 30.0)
  tab.pointer_down()
  tab.point_at(css(".grip"), 100.0, 10.0)
  tab.point_at(css("#house-loam"), 30.0, 100.0)
  wait(100ms)
}

test "a letter that's dropped on the desk isn't bagged for a house that has scrolled away" {
  tab = open_after(0)
  hold_over_loam(tab)
  tab.scroll_by(css("#house-loam"), 0.0, 200.0)
  wait(500ms)
  tab.pointer_up()
  expect tab.texts(css(".tag")) == []
}

// What may move the houses while the pointer stays still.
type Upset = nothing | scroll_away | scroll_away_and_back | narrow_window | run_on

test "a letter is aimed at and bagged for the house that's under the pointer, however it got there" {
  set_time_limit(120s)
  tab = open_after(0)
  tab.click("The widow near the mill, Nether Sallow")
  tab.set_frame_rate(10)
  hold_over_loam(tab)
  first = tab.bounding_box(css("#house-loam"))
  pointer = BoundingBox { x: first.x + 30.0, y: first.y + 100.0, width: 1.0, height: 1.0 }
  match each(Upset.all) {
    :nothing => {}
    :scroll_away => tab.scroll_by(css("#house-loam"), 0.0, 200.0)
    :scroll_away_and_back => {
      tab.scroll_by(css("#house-loam"), 0.0, 200.0)
      wait(500ms)
      tab.point_at(css("#house-loam"), 31.0, 300.0)
      tab.scroll_by(css(".desk"), 0.0, -200.0)
    }
    :narrow_window => tab.resize(900, 500)
    :run_on => tab.store(:local, "progress", save_of([:fling]))
  }

  wait(2s)
  (names, houses) = (tab.texts(css(".nameplate")), tab.bounding_boxes(css(".house")))
  var beneath = List<Text>()
  for at, house in houses {
    if house.overlaps(pointer) { beneath.push(names[at]) }
  }

  expect tab.texts(css(".aimed-at")) == beneath
  tab.pointer_up()
  expect tab.texts(css(".tag")) == beneath
}
