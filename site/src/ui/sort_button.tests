import test_tabs { BrowserTab, css, open_blank_tab, open_tab, wait }
import ../files/gif_reader { read_frames }
import ../files/svg_viewer { shown }
import ../rules/shapes { line, short_upright, tap, uprights }
import ../rules/track { Timing }
import ./person {
  blank_card, card_of_uprights, clips, clock, draw, draw_uprights, kept, open_with,
  save_each_format, selected, tab_to,
}

with test_tabs

const button = "Write words left to right"

// The track, as "1 5b 5a 2".
fn order(tab: BrowserTab) -> Text {
  clips(tab)
    .map(name => name.replace("Stroke ", "").replace(", part 1", "a").replace(", part 2", "b"))
    .join(" ")
}

test "a late letter is put in its word only by a press, which is one step of Undo" {
  tab = card_of_uprights([1000, 1400, 3000, 3200, 1200])
  expect order(tab) == "1 2 3 4 5"
  tab.click(button)
  expect order(tab) == "1 5 2 3 4" and tab.is_disabled(button)

  // The lifts are those of a card that was drawn in that order.
  expect clock(tab) == clock(open_with(uprights([1000, 1200, 1400, 3000, 3200]), browser: "other"))
  tab.click("Undo")
  expect order(tab) == "1 2 3 4 5" and tab.is_enabled(button)
  tab.click("Redo")
  expect order(tab) == "1 5 2 3 4"
}

test "the word on the right is still written first" {
  tab = card_of_uprights([3200, 3000, 1200, 1000])
  tab.click(button)
  expect order(tab) == "2 1 4 3"
}

test "two lines that were drawn by turns are written one after the other" {
  tab = blank_card()
  for (x, top) in [(1000, 900), (1100, 2200), (1200, 900), (900, 2200)] {
    draw(tab, [(x, top), (x, top + 600)])
  }

  tab.click(button)
  expect order(tab) == "1 3 4 2"
}

test "a split stroke's parts are brought together, with their order and settings" {
  tab = card_of_uprights([1000, 1400, 3000, 3200, 1200])
  for key in ["]", "s", "r"] { tab.press(key) }
  tab.type("Speed", "200")
  tab.type("Pause before", "500")
  for _ in 0..5 { tab.click("Earlier") }
  expect order(tab) == "5b 1 2 3 4 5a"
  before = kept(tab).track
  tab.click(button)
  expect order(tab) == "1 5b 5a 2 3 4"
  after = kept(tab).track
  expect after.clips[1].timing == Timing { pace: 200, pause: 500, is_reversed: true }
  expect after.clips == [1, 0, 5, 2, 3, 4].list().map(at => before.clips[at])
  expect after.strokes == before.strokes
}

test "the two strokes of a K keep their order" {
  tab = card_of_uprights([1450, 1000])
  draw(tab, [(1250, 900), (1000, 1200), (1250, 1500)])
  tab.click(button)
  expect order(tab) == "2 3 1"
}

test "the button is disabled while it would change nothing" {
  tab = blank_card()
  expect tab.is_disabled(button)
  for x in [1000, 1200, 1400] {
    draw_uprights(tab, [x])
    expect tab.is_disabled(button)
  }
}

// The leftmost column of pixels that each of a GIF's frames changes, after the bare card.
fn columns_inked(file: [u8]) -> List<Int> {
  frames = read_frames(file)
  frames[1..].filter(frame => frame.patch.pixels.size > 1).map(frame => Int(frame.patch.left))
}

test "a moved letter is sorted by keyboard, stays selected, and is saved in its new order" {
  set_time_limit(120s)
  tab = card_of_uprights([1000, 1200, 1400])
  for choice in ["Stationery", "Fine", "Timing", "Arrange"] { tab.click(choice) }
  draw(tab, [(1320, 700), (1600, 1700)])
  for _ in 0..6 { tab.press("shift+left") }
  expect order(tab) == "1 2 3" and selected(tab) == "3"
  tab_to(tab, button)
  tab.press(each("enter", "space"))
  expect order(tab) == "3 1 2" and selected(tab) == "3"

  tab.reload()
  expect order(tab) == "3 1 2"
  save_each_format(tab)
  files = tab.downloads()
  for file in files[1..3] {
    expect shown(file.text(), 3_000_000).map(path => "{path[0].x}") == ["800", "1000", "1200"]
  }

  // A pixel is five units wide, and the ink starts a little to the left of the pen.
  var places = columns_inked(files[0].body).map(column => (column + 10) / 20 * 100)
  places.dedup()
  expect places == [800, 1000, 1200]
}

test "the keyboard goes on working after the button has disabled itself" {
  tab = open_with(uprights([1200, 1000]))
  tab.press_in(button, "enter")
  tab.press("ctrl+z")
  expect order(tab) == "1 2"
}

test "a press stops the playing, and leaves the playhead at its time" {
  tab = open_with(uprights([1200, 1000]))
  tab.click("Play")
  wait(300ms)
  tab.click(button)
  expect order(tab) == "2 1" and tab.is_visible("Play") and clock(tab) == "0.30 / 0.75 s"
}

test "a redrawn t goes back ahead of its bar, and the offer still waits to be accepted" {
  tab = open_with([line(1000, 900, 1000, 1500), line(880, 1100, 1120, 1100), tap(4000, 3000)])
  draw_uprights(tab, [1300])
  tab.type("Playhead", "0")
  tab.click("Erase")
  draw_uprights(tab, [1000])
  tab.click(button)
  expect order(tab) == "4 Crossbar 1 3 2" and tab.count(css(".early")) == 0
  tab.click("Save them for each word’s end")
  expect order(tab) == "4 3 Crossbar 1 2" and tab.is_disabled(button)
}

test "the button is disabled where a press would put a bar first, or shuffle two lines" {
  tab = blank_card()
  draw(tab, [(1200, 960), (1200, 1500)])
  draw(tab, [(1000, 900), (1400, 900)])
  draw(tab, [(1500, 850), (1500, 1500)])
  expect tab.is_disabled(button)
  draw(tab, [(1700, 800), (1700, 2600)])
  for x in [1300, 1500] { draw(tab, [(x, 2000), (x, 2600)]) }
  expect tab.is_disabled(button)
}

test "a dot that's first in a word on two lines is left by the button, and mended by the offer" {
  tab = blank_card()
  draw(tab, [(1000, 950)])
  draw_uprights(tab, [1200])
  draw(tab, [(1400, 800), (1400, 2600)])
  for x in [1000, 1200] { draw(tab, [(x, 2000), (x, 2600)]) }
  draw(tab, [(1000, 1150), (1000, 1500)])
  expect tab.is_disabled(button)
  expect tab.is_visible("Dot 1 comes before the stroke that it belongs to.")
  tab.click("Save them for each word’s end")
  expect order(tab) == "2 3 4 5 6 Dot 1"
}

test "a redrawn hyphen goes back before an upright, but could be the bar of a tail" {
  (tail, upright) = (card_of_uprights([1000]), open_with(uprights([1000, 1400]), browser: "other"))
  draw(tail, [(1400, 1150), (1400, 1750)])
  for tab in [tail, upright] { draw(tab, [(1100, 1300), (1300, 1300)]) }
  expect order(tail) == "1 2 3" and tail.is_disabled(button)
  upright.click(button)
  expect order(upright) == "1 3 2"
}

test "an enlarged dot stays behind its stem" {
  tab = blank_card()
  draw(tab, [(2600, 1400), (2600, 2100), (2850, 2100)])
  draw(tab, [(3000, 1780), (3000, 2100)])
  draw(tab, [(2985, 1560)])
  for choice in ["Arrange", "Select all"] { tab.click(choice) }
  for _ in 0..4 { tab.click("Larger") }
  expect tab.is_disabled(button)
}

test "a redrawn T goes back in its name, is selected with it, and has its bar offered" {
  tab = open_with([short_upright(1500), short_upright(1700), line(1200, 2200, 1200, 2700)])
  draw_uprights(tab, [1200])
  draw(tab, [(950, 900), (1450, 900)])
  tab.click(button)
  expect order(tab) == "4 1 2 Crossbar 5 3" and tab.is_disabled(button)
  tab.type("Playhead", "0")
  for choice in ["Arrange", "Select word"] { tab.click(choice) }
  expect selected(tab) == "4 1 2 5"

  other =
    open_with(uprights([1200]) + [line(950, 900, 1450, 900), short_upright(1500)], browser: "other")
  other.click("Save them for each word’s end")
  expect order(other) == "1 3 Crossbar 2"
}

test "a finger sorts the card on a phone" {
  tab = open_blank_tab()
  tab.add_touch_screen()
  tab.visit("/")
  tab.click("Start your own")
  draw_uprights(tab, [1200, 1000])
  tab.resize(each(320, 390), 700)
  expect not tab.overflows_horizontally(css(".side-panel, .sorting button"))
  tab.tap(button)
  expect order(tab) == "2 1"
}

test "the sample is in order" { expect open_tab("/").is_disabled(button) }
