import test_tabs { css, wait }
import ../rules/shapes { line }
import ./person {
  blank_card, card_of_uprights, clips, clock, draw, ink, open_with, open_with_taps, places,
}

with test_tabs

test "the keys move the playhead, and play" {
  tab = open_with_taps()
  for key in ["[", "[", "[", "]", ".", ".", ","] { tab.press(key) }
  expect clock(tab) == "0.48 / 1.20 s"
  tab.press("space")
  expect tab.is_visible("Pause")
}

test "the keys edit, undo and redo" {
  tab = open_with([line(1000, 1000, 3000, 1000)])
  for key in ["[", "s", "s"] { tab.press(key) }
  expect clips(tab) == ["Stroke 1, part 1", "Stroke 1, part 2"]
  for key in ["j", "j", "r"] { tab.press(key) }
  expect ink(tab) == ["30,10 to 20,10"]
  for key in ["backspace", "ctrl+z"] { tab.press(key) }
  expect clips(tab) == ["Stroke 1"]
  tab.press("ctrl+shift+z")
  expect clips(tab).is_empty()
}

test "Backspace stops the playing, and leaves the playhead at its time" {
  set_time_limit(120s)
  tab = card_of_uprights([1000, 3000, 5000])
  tab.type("Tempo", "25")
  if each(false, true) {
    tab.click("Arrange")
    draw(tab, [(1000, 1200)])
  }

  tab.click("Play")
  wait(800ms)
  tab.press("backspace")
  wait(500ms)
  expect places(tab) == ["3000,900 to 3000,1500", "5000,900 to 5000,1500"]
  expect tab.is_visible("Play") and clock(tab).starts_with("0.80 /")
}

test "a clip can be moved by its handle, without starting to play" {
  tab = open_with_taps()
  tab.focus("Move Stroke 1")
  for key in ["space", "right", "space"] { tab.press(key) }
  expect clips(tab) == ["Stroke 2", "Stroke 1", "Stroke 3"] and tab.is_visible("Play")
}

test "the keys do nothing to an empty card" {
  tab = blank_card()
  for key in ["space", "[", ".", "s", "j", "r", "backspace", "ctrl+s"] { tab.press(key) }
  expect clock(tab) == "0.00 / 0.00 s" and tab.count(css("dialog")) == 0
}

test "the keys don't reach the card from a dialog" {
  tab = open_with_taps()
  tab.press(each("?", "ctrl+s"))
  tab.press("backspace")
  expect tab.count(css("dialog")) == 1
  tab.press("escape")
  expect clips(tab).size == 3
}
