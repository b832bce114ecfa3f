import test_tabs { BrowserTab, css, open_tab, wait }
import ../rules/printing { Hand, print }
import ../rules/shapes { line, tap }
import ./person {
  blank_card, card_of_uprights, clips, clock, draw, draw_uprights, open_with, open_with_taps,
  selected,
}

with test_tabs

const accept = "Save them for each word’s end"

test "the sample's marks move only when the offer is accepted, and Undo puts them back" {
  tab = open_tab("/")
  as_drawn = clips(tab)
  expect as_drawn[..4] == ["Stroke 1", "Crossbar 2", "Stroke 3", "Dot 4"]
  expect tab.has_text(css(".offer"), "That would move 2 dots and 2 crossbars.")
  tab.hover(accept)
  expect tab.count(css(".offered")) == 4
  tab.click(accept)
  expect clips(tab)[..7]
    == ["Stroke 1", "Stroke 3", "Stroke 5", "Stroke 7", "Crossbar 2", "Dot 4", "Crossbar 6"]
  expect clips(tab)[7..12] == ["Stroke 8", "Stroke 9", "Stroke 11", "Dot 10", "Crossbar 12"]
  expect clips(tab)[12..] == as_drawn[12..]
  expect tab.count(css(".offer")) == 0 and tab.count(css(".settled")) == 1
  tab.click("Undo")
  expect clips(tab) == as_drawn and tab.count(css(".offered")) == 0
}

test "the card plays from its start once the offer is accepted" {
  tab = blank_card()
  draw(tab, [(1000, 1150), (1000, 1500)])
  draw(tab, [(1000, 950)])
  draw_uprights(tab, [1200])
  tab.click(accept)
  expect clips(tab) == ["Stroke 1", "Stroke 3", "Dot 2"]
  expect tab.is_visible("Pause") and clock(tab).starts_with("0.00 /")
  wait(300ms)
  expect clock(tab).starts_with("0.30 /")
}

test "a dot that was drawn before its stem is pointed out, and the offer mends it" {
  tab = open_with([tap(1000, 850), line(1000, 1000, 1000, 1400)])
  expect tab.has_text(css(".offer"), "That would move 1 dot.")
  expect tab.is_visible("Dot 1 comes before the stroke that it belongs to.")
  tab.hover(accept)
  expect tab.attribute(css(".offered"), "d") == "M1000 850L1000 850"
  tab.click(accept)
  expect clips(tab) == ["Stroke 2", "Dot 1"]
}

test "the keyboard shows which marks the offer means, until it leaves or the offer goes" {
  tab = open_with([tap(1000, 850), line(1000, 1000, 1000, 1400)])
  tab.focus(accept)
  expect tab.count(css(".offered")) == 1
  keys: List<Text> = each(["tab"], ["backspace", "ctrl+z"], ["enter", "ctrl+z"])
  for key in keys { tab.press(key) }
  expect tab.is_visible(accept) and tab.count(css(".offered")) == 0
}

test "the offer comes and goes as a dot is moved, and as its word grows and shrinks" {
  tab = open_with([line(1000, 1000, 1000, 1400), tap(1000, 850)])
  expect not tab.is_visible(accept)
  tab.click("Earlier")
  expect tab.is_visible(accept)
  tab.click("Later")
  expect not tab.is_visible(accept)
  draw(tab, [(1200, 800), (1200, 1400)])
  expect tab.is_visible(accept) and clips(tab) == ["Stroke 1", "Dot 2", "Stroke 3"]
  tab.click("Erase")
  expect not tab.is_visible(accept) and clips(tab) == ["Stroke 1", "Dot 2"]
}

test "the offer leaves an E whole" {
  tab = blank_card()
  draw(tab, [(1000, 900), (1000, 1500)])
  draw(tab, [(1000, 900), (1300, 900)])
  draw(tab, [(1000, 1200), (1250, 1200)])
  draw(tab, [(1000, 1500), (1300, 1500)])
  draw(tab, [(1450, 1150), (1450, 1500)])
  draw(tab, [(1450, 1000)])
  draw(tab, [(1620, 900), (1620, 1500)])
  expect tab.has_text(css(".offer"), "That would move 1 dot.")
  tab.click(accept)
  expect clips(tab)
    == ["Stroke 1", "Stroke 2", "Stroke 3", "Stroke 4", "Stroke 5", "Stroke 7", "Dot 6"]
}

test "the offer keeps small letters in their words" {
  tab = open_with(print(["Martin", "are tying"], Hand { size: 150 }).map(part => part.stroke))
  expect tab.has_text(css(".offer"), "That would move 2 dots and 2 crossbars.")
  tab.click(accept)
  expect clips(tab)[..7] == [1, 2, 3, 4, 6, 8, 9].map(number => "Stroke {number}")
  expect clips(tab)[7..12] == ["Crossbar 5", "Dot 7", "Stroke 10", "Stroke 11", "Stroke 12"]
}

// A T and two small letters, just after a press on the T's upright in Arrange.
fn pressed_on_a_t(half_bar: Int) -> BrowserTab {
  tab = card_of_uprights([1500])
  end = 1500 + half_bar
  draw(tab, [(1500 - half_bar, 900), (end, 900)])
  for x in [end + 50, end + 250] { draw(tab, [(x, 1150), (x, 1500)]) }
  tab.click("Arrange")
  draw(tab, [(1500, 1300)])
  tab
}

test "a T with a long bar is in its name, and the bar waits for the name's end" {
  tab = pressed_on_a_t(500)
  expect selected(tab) == "1 2 3 4"
  tab.click(accept)
  expect clips(tab) == ["Stroke 1", "Stroke 3", "Stroke 4", "Crossbar 2"]
}

test "a T whose bar is over twice its height is a word of its own, so there's no offer" {
  tab = pressed_on_a_t(700)
  expect selected(tab) == "1 2" and not tab.is_visible(accept)
}

test "there's no offer if there are no marks" {
  expect open_with_taps().count(css(".offer, .settled")) == 0
}

test "the whole offer shows on a small laptop" {
  tab = open_tab("/")
  height = each(640, 768, 785)
  tab.resize(1366, height)
  (offer, panel) = (tab.bounding_box(css(".offer")), tab.bounding_box(css(".side-panel")))
  expect offer.y + offer.height <= panel.y + panel.height <= F64(height)
}
