import test_tabs { css, open_tab }
import ./person { arranging_two_words, blank_card, clips, draw, ink, selected }

with test_tabs

test "Select word and Select all show on the card and the track, wherever the playhead is" {
  tab = arranging_two_words()
  expect selected(tab) == "" and tab.is_disabled("Erase selection")
  tab.click("Select word")
  expect selected(tab) == "4 5" and tab.is_visible("2 strokes selected")
  tab.type("Playhead", "0")
  tab.click("Select word")
  expect selected(tab) == "1 2 3" and tab.count(css(".highlight path")) == 3
  expect tab.attribute(css(".highlight :nth-child(2)"), "d") == "M1000 1000L1000 1000"
  tab.click("Select all")
  expect selected(tab) == "1 2 3 4 5" and tab.is_disabled("Undo")
}

test "Escape or another tool clears the selection" {
  tab = arranging_two_words()
  for key in ["ctrl+a", "a"] { tab.press(key) }
  expect selected(tab) == "1 2 3 4 5"
  tab.press(each("escape", "d", "p"))
  expect selected(tab) == "" and tab.count(css(".highlight path")) == 0
  tab.press("a")
  expect selected(tab) == ""
}

test "nothing is selected by another tool, and an empty card can't be arranged" {
  tab = blank_card()
  tab.press("a")
  expect tab.is_disabled("Arrange") and tab.count(css("#arrange-bar")) == 0
  draw(tab, [(1000, 1000), (1000, 1500)])
  tab.press("w")
  expect selected(tab) == ""
}

test "Write later and Write earlier take a word along the track, a step of Undo at a time" {
  tab = arranging_two_words()
  tab.click("Select word")
  expect tab.is_disabled("Write later")
  tab.click("Write earlier")
  expect clips(tab) == ["Stroke 4", "Stroke 5", "Stroke 1", "Dot 2", "Stroke 3"]
  expect tab.is_disabled("Write earlier") and tab.is_enabled("Write later")
  tab.click("Undo")
  expect clips(tab) == ["Stroke 1", "Dot 2", "Stroke 3", "Stroke 4", "Stroke 5"]
  expect selected(tab) == "4 5" and tab.is_disabled("Undo")
}

test "Backspace erases the selection and no more, and one Undo brings it back" {
  tab = arranging_two_words()
  tab.type("Playhead", "0")
  for key in ["w", "backspace", "backspace"] { tab.press(key) }
  tab.press_in("Playhead", "end")
  expect ink(tab) == ["30,9 to 30,15", "32,9 to 32,15"] and selected(tab) == ""
  tab.click("Undo")
  expect ink(tab).size == 5 and selected(tab) == "" and tab.is_disabled("Undo")
}

test "a card that's been erased whole can be drawn on" {
  tab = arranging_two_words()
  for button in ["Select all", "Erase selection"] { tab.click(button) }
  draw(tab, [(1000, 1000), (2000, 1000)])
  expect ink(tab) == ["10,10 to 20,10"] and selected(tab) == ""
}

test "the selection doesn't swap strokes when Undo or Redo renumbers them" {
  tab = arranging_two_words()
  tab.type("Playhead", "0")
  for key in ["w", "backspace", "w"] { tab.press(key) }
  expect selected(tab) == "1 2"
  tab.click("Undo")
  expect selected(tab) == ""
  for key in ["ctrl+a", "ctrl+shift+z"] { tab.press(key) }
  expect clips(tab).size == 2 and selected(tab) == ""
}

test "the selection doesn't take in what another tab draws" {
  tab = arranging_two_words()
  tab.click("Select word")
  other = open_tab("/")
  other.click("Erase")
  draw(other, [(5000, 3000), (5500, 3000)])
  expect ink(tab)[4] == "50,30 to 55,30" and selected(tab) == ""
}
