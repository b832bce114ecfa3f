import test_tabs { BrowserTab, css, open_tab }
import ../rules/shapes { ends, line, two_words }
import ./person {
  arranging_two_words, begin_stroke, blank_card, clips, clock, draw, ink, open_with, paper, places,
  selected,
}

with test_tabs

fn with_shift(tab: BrowserTab, x: Int, y: Int) {
  tab.key_down("shift")
  draw(tab, [(x, y)])
  tab.key_up("shift")
}

fn is_as_drawn(tab: BrowserTab) -> Bool {
  places(tab) == two_words().map(ends) and tab.is_disabled("Undo")
}

test "a press selects a word, Shift adds and removes one, and a box takes strokes" {
  tab = blank_card()
  for stroke in two_words() {
    draw(tab, [0, stroke.steps()].map(at => (Int(stroke.points[at].x), Int(stroke.points[at].y))))
  }

  tab.click("Arrange")
  draw(tab, [(1200, 1200)])
  expect selected(tab) == "1 2 3"
  with_shift(tab, 3000, 1200)
  expect selected(tab) == "1 2 3 4 5"
  with_shift(tab, 3000, 1200)
  expect selected(tab) == "1 2 3"
  tab.press("escape")
  begin_stroke(tab, [(700, 700), (1400, 1300)])
  expect tab.count(css(".box")) == 1 and tab.count(css(".highlight path")) == 1
  tab.pointer_up()
  expect selected(tab) == "2" and tab.count(css(".box")) == 0 and clips(tab).size == 5
  tab.click("Undo")
  expect clips(tab) == ["Stroke 1", "Dot 2", "Stroke 3", "Stroke 4"]
}

test "a tap on bare paper clears the selection only if it's outside it" {
  tab = arranging_two_words()
  tab.click("Select all")
  for place in [(2000, 1200), (1200, 1200)] { draw(tab, [place]) }
  expect selected(tab) == "1 2 3 4 5"
  draw(tab, [(2000, 2500)])
  expect selected(tab) == "" and is_as_drawn(tab)
}

test "ink that's still to be written can be selected, and the playhead stays" {
  tab = arranging_two_words()
  tab.type("Playhead", "20")
  draw(tab, [(3200, 1000)])
  expect selected(tab) == "4 5" and clock(tab) == "0.20 / 1.98 s"
}

test "a drag stops at the edge, and is one step of Undo" {
  tab = arranging_two_words()
  begin_stroke(tab, [(1200, 1200), (2000, 2000), (50, 1500)])
  expect tab.count(css(".carried")) == 3 and tab.count(css(".ink")) == 2
  expect tab.attribute(css(".highlight :nth-child(2)"), "d") == "M0 1300L0 1300"
  tab.pointer_up()
  expect places(tab)[..3] == ["0,1460 to 0,1800", "0,1300 to 0,1300", "200,1200 to 200,1800"]
  expect places(tab)[3..] == two_words()[3..].map(ends) and ink(tab).size == 5
  tab.click("Undo")
  expect is_as_drawn(tab)
}

test "a drag that's given up, or that comes back, changes nothing" {
  tab = arranging_two_words()
  begin_stroke(tab, [(1200, 1200), (50, 1500)])
  key = each("escape", "d", "")
  if key == "" { tab.point_at(paper(), 1200.0, 1200.0) } else { tab.press(key) }
  tab.pointer_up()
  expect is_as_drawn(tab) and ink(tab).size == 5
  expect selected(tab) == if key == "d" { "" } else { "1 2 3" }
}

test "a selection that's held by its paper follows the pointer off the card" {
  tab = arranging_two_words()
  tab.click("Select all")
  draw(tab, [(2000, 1440), (2000, 4000)])
  expect places(tab)[4] == "3200,3000 to 3200,3600"
}

test "a finger selects and drags, a wobble is a tap, and a second finger does nothing" {
  tab = arranging_two_words()
  tab.resize(390, 800)
  tab.finger_down(paper(), 3100.0, 1200.0)
  tab.finger_move(paper(), 3150.0, 1250.0)
  tab.finger_up()
  expect selected(tab) == "4 5" and is_as_drawn(tab)
  tab.finger_down(paper(), 3100.0, 1200.0)
  tab.finger_down(paper(), 1200.0, 1200.0, finger: 2)
  tab.finger_move(paper(), 1200.0, 3000.0, finger: 2)
  tab.finger_up(finger: 2)
  tab.finger_move(paper(), 4100.0, 2200.0)
  tab.finger_up()
  expect ink(tab)[2..] == ["12,9 to 12,15", "40,19 to 40,25", "42,19 to 42,25"]
  expect not tab.overflows_horizontally(css("html"))
}

test "an interrupted drag is given up" {
  tab = arranging_two_words()
  tab.finger_down(paper(), 3000.0, 1200.0)
  tab.finger_move(paper(), 4000.0, 2200.0)
  tab.cancel_touch()
  expect is_as_drawn(tab) and tab.count(css(".carried")) == 0
}

test "a drag moves nothing once another tab has changed the card under it" {
  tab = arranging_two_words()
  other = open_tab("/")
  begin_stroke(tab, [(1200, 1200), (2000, 2000)])
  for key in ["[", "[", "[", "[", "backspace"] { other.press(key) }
  tab.pointer_up()
  expect places(tab) == two_words()[1..].map(ends) and selected(tab) == ""
}

// The middle of a handle as it's drawn, in the card's units.
fn handle(tab: BrowserTab, corner: Str) -> (Int, Int) {
  [x, y] = ["cx", "cy"].list()
      .filter_map(name => tab.attribute(css(".handle[data-corner={corner}]"), name)?.to_int())
    else panic("no such handle")
  (x, y)
}

test "Larger scales a word about its middle, and its handle stops at four times its size" {
  tab = arranging_two_words()
  draw(tab, [(1200, 1200)])
  tab.click("Larger")
  expect places(tab)[0] == "975,1150 to 975,1575" and places(tab)[2] == "1225,825 to 1225,1575"
  tab.click("Undo")
  draw(tab, [(1200, 1200)])
  draw(tab, [handle(tab, "bottom_right"), (2000, 2000), (6000, 3600)])
  expect places(tab)[2] == "1800,900 to 1800,3300" and tab.is_disabled("Larger")
  expect tab.attribute(css("#writing"), "stroke-width") == "74"
  tab.click("Undo")
  expect is_as_drawn(tab)
}

test "on a phone, a finger reaches the handles of lettering that's in the card's corner" {
  tab = open_with([line(0, 0, 2000, 1000)])
  tab.resize(390, 800)
  for button in ["Arrange", "Select all"] { tab.tap(button) }
  expect tab.bounding_boxes(css(".handle")).all(box => 10.0 <= box.width <= 14.0)
  (x, y) = handle(tab, "top_left")
  tab.finger_down(paper(), F64(x), F64(y))
  tab.finger_move(paper(), F64(x + 1000), F64(y + 500))
  tab.finger_up()
  expect ink(tab) == ["10,5 to 20,10"]

  // The card and all of its controls are in sight together.
  bar = tab.bounding_box(css("#arrange-bar"))
  expect tab.bounding_box(paper()).y >= 0.0 and bar.y + bar.height <= 660.0
}

test "a press on the card takes the arrows back from a slider" {
  tab = arranging_two_words()
  tab.press_in("Playhead", "left")
  draw(tab, [(3000, 1200)])
  tab.press("down")
  expect places(tab)[3] == "3000,910 to 3000,1510"
}
