import test_tabs { BrowserTab, css, open_tab }
import ../files/svg_viewer { shown }
import ../rules/sample
import ../rules/shapes { ends, line, two_words }
import ../rules/track { Timing }
import ./person {
  arranging_two_words, blank_card, clips, clock, draw, ink, kept, open_with, places,
  save_each_format, selected, tab_to,
}

with test_tabs

test "Select word and Select all show on the card and the track, wherever the playhead is" {
  tab = arranging_two_words()
  expect selected(tab) == "" and tab.is_disabled("Erase selection")
  tab.click("Select word")
  expect selected(tab) == "4 5" and tab.is_visible("2 strokes selected")
  tab.type("Playhead", "0")
  tab.click("Select word")
  expect selected(tab) == "1 2 3" and tab.count(css(".highlight path")) == 3
  expect tab.attribute(css(".highlight :nth-child(2)"), "d") == "M1000 1000L1000 1000"
  tab.click("Select all")
  expect selected(tab) == "1 2 3 4 5" and tab.is_disabled("Undo")
}

test "Escape or another tool clears the selection" {
  tab = arranging_two_words()
  for key in ["ctrl+a", "a"] { tab.press(key) }
  expect selected(tab) == "1 2 3 4 5"
  tab.press(each("escape", "d", "p"))
  expect selected(tab) == "" and tab.count(css(".highlight path")) == 0
  tab.press("a")
  expect selected(tab) == ""
}

test "nothing is selected by another tool, and an empty card can't be arranged" {
  tab = blank_card()
  tab.press("a")
  expect tab.is_disabled("Arrange") and tab.count(css("#arrange-bar")) == 0
  draw(tab, [(1000, 1000), (1000, 1500)])
  tab.press("w")
  expect selected(tab) == ""
}

test "Write later and Write earlier take a word along the track, a step of Undo at a time" {
  tab = arranging_two_words()
  tab.click("Select word")
  expect tab.is_disabled("Write later")
  tab.click("Write earlier")
  expect clips(tab) == ["Stroke 4", "Stroke 5", "Stroke 1", "Dot 2", "Stroke 3"]
  expect tab.is_disabled("Write earlier") and tab.is_enabled("Write later")
  tab.click("Undo")
  expect clips(tab) == ["Stroke 1", "Dot 2", "Stroke 3", "Stroke 4", "Stroke 5"]
  expect selected(tab) == "4 5" and tab.is_disabled("Undo")
}

test "Backspace erases the selection and no more, and one Undo brings it back" {
  tab = arranging_two_words()
  tab.type("Playhead", "0")
  for key in ["w", "backspace", "backspace"] { tab.press(key) }
  tab.press_in("Playhead", "end")
  expect ink(tab) == ["30,9 to 30,15", "32,9 to 32,15"] and selected(tab) == ""
  tab.click("Undo")
  expect ink(tab).size == 5 and selected(tab) == "" and tab.is_disabled("Undo")
}

test "a card that's been erased whole can be drawn on" {
  tab = arranging_two_words()
  for button in ["Select all", "Erase selection"] { tab.click(button) }
  draw(tab, [(1000, 1000), (2000, 1000)])
  expect ink(tab) == ["10,10 to 20,10"] and selected(tab) == ""
}

test "the selection doesn't swap strokes when Undo or Redo renumbers them" {
  tab = arranging_two_words()
  tab.type("Playhead", "0")
  for key in ["w", "backspace", "w"] { tab.press(key) }
  expect selected(tab) == "1 2"
  tab.click("Undo")
  expect selected(tab) == ""
  for key in ["ctrl+a", "ctrl+shift+z"] { tab.press(key) }
  expect clips(tab).size == 2 and selected(tab) == ""
}

test "the selection doesn't take in what another tab draws" {
  tab = arranging_two_words()
  tab.click("Select word")
  other = open_tab("/")
  other.click("Erase")
  draw(other, [(5000, 3000), (5500, 3000)])
  expect ink(tab)[4] == "50,30 to 55,30" and selected(tab) == ""
}

fn select_first_word(tab: BrowserTab) {
  tab.type("Playhead", "0")
  tab.click("Select word")
}

test "centering both ways keeps the time, and takes two Undos" {
  tab = arranging_two_words()
  expect tab.is_disabled("Center across") and tab.is_disabled("Larger")
  for button in ["Select all", "Center across", "Center down"] { tab.click(button) }
  expect places(tab)[0] == "1900,1760 to 1900,2100" and places(tab)[4] == "4100,1500 to 4100,2100"
  expect clock(tab) == "1.98 / 1.98 s"
  expect tab.is_disabled("Center across") and tab.is_disabled("Center down")
  for button in ["Undo", "Undo"] { tab.click(button) }
  expect places(tab) == two_words().map(ends) and tab.is_disabled("Undo")
  expect selected(tab) == "1 2 3 4 5"
}

test "Larger stops at the edge, and is then disabled" {
  tab = arranging_two_words()
  for button in ["Select all", "Larger", "Larger", "Larger"] { tab.click(button) }
  expect places(tab)[0] == "0,1124 to 0,1773" and places(tab)[4] == "4200,627 to 4200,1773"
  expect tab.is_disabled("Larger") and tab.is_enabled("Smaller")
}

test "the sample is shrunk, and after a reload is enlarged to what it was" {
  set_time_limit(120s)
  tab = open_tab("/")
  for button in ["Arrange", "Select all"] { tab.click(button) }
  for _ in 0..6 { tab.click("Smaller") }
  expect places(tab)[0] != ends(sample.lettering().strokes[0])
  tab.reload()
  for button in ["Arrange", "Select all"] { tab.click(button) }
  for _ in 0..6 { tab.click("Larger") }
  expect kept(tab).track.strokes.map(stroke => stroke.points)
    == sample.lettering().strokes.map(stroke => stroke.points)
}

test "a split and retimed word is laid out, gathered, written later and erased" {
  tab = arranging_two_words()
  for key in ["[", "[", "s", "r"] { tab.press(key) }
  tab.type("Speed", "200")
  tab.type("Pause before", "500")
  for button in ["Later", "Later"] { tab.click(button) }
  (a, b) = ("Stroke 3, part 1", "Stroke 3, part 2")
  expect clips(tab) == ["Stroke 1", "Dot 2", a, "Stroke 4", "Stroke 5", b]
  before = kept(tab).track.clips
  expect before[5].timing == Timing { pace: 200, pause: 500, is_reversed: true }

  select_first_word(tab)
  tab.press("down")
  tab.click("Smaller")
  expect kept(tab).track.clips == before
  expect places(tab)[2] == "1180,970 to 1180,1210" and places(tab)[5] == "1180,1450 to 1180,1210"
  tab.click("Write earlier")
  expect clips(tab) == ["Stroke 1", "Dot 2", a, b, "Stroke 4", "Stroke 5"]
  tab.click("Write later")
  expect clips(tab) == ["Stroke 4", "Stroke 5", "Stroke 1", "Dot 2", a, b]
  tab.click("Erase selection")
  expect places(tab) == two_words()[3..].map(ends)
}

test "a word is moved by keyboard alone, and is saved there with no sign of the selection" {
  set_time_limit(120s)
  tab = open_with(two_words())
  for choice in ["Stationery", "Fine"] { tab.click(choice) }
  tab.type("Playhead", "145")
  expect tab.texts(css(".current")) == ["Stroke 4"]
  if each(true, false) {
    for key in ["a", "w"] { tab.press(key) }
  } else {
    for label in ["Arrange", "Select word"] {
      tab_to(tab, label)
      tab.press("enter")
    }
  }

  for key in ["shift+right", "shift+right", "right"] { tab.press(key) }
  expect places(tab)[3..] == ["3210,900 to 3210,1500", "3410,900 to 3410,1500"]
  expect tab.texts(css(".current .clip")) == ["Stroke 4"]

  save_each_format(tab)
  for file in tab.downloads()[1..3] {
    last_frame = shown(file.text(), 3_000_000)
    expect last_frame.map(path => "{path[0].x}") == ["1000", "1000", "1200", "3210", "3410"]
  }

  // The files are the same as those of a card that was drawn there, with nothing selected.
  drawn = two_words()[..3] + [line(3210, 900, 3210, 1500), line(3410, 900, 3410, 1500)]
  other = open_with(drawn, browser: "other")
  for choice in ["Stationery", "Fine"] { other.click(choice) }
  save_each_format(other)
  expect tab.downloads() == other.downloads()
}

test "each press of an arrow is one step of Undo, however long it's held" {
  tab = arranging_two_words()
  for key in ["w", "up"] { tab.press(key) }
  tab.key_down("left")
  for _ in 0..4 { tab.key_repeat("left") }
  tab.key_up("left")
  tab.type("Tempo", "200")
  tab.click("Undo")
  expect places(tab)[3] == "2950,890 to 2950,1490" and tab.value("Tempo") == "100"
  tab.click("Undo")
  expect places(tab)[3] == "3000,890 to 3000,1490"
}

test "the arrows are left to a control that uses them" {
  tab = arranging_two_words()
  tab.click("Select all")
  tab.press_in(each("Playhead", "Timing", "Move Stroke 3"), "left")
  expect places(tab) == two_words().map(ends)
}

test "the keyboard goes on working after a button has disabled itself" {
  tab = arranging_two_words()
  tab.press("ctrl+a")
  tab.press_in("Center across", "enter")
  for key in ["tab", "enter", "right"] { tab.press(key) }
  expect places(tab)[0] == "1910,1760 to 1910,2100"
}

test "words are found afresh after a move, and the selection stays as it was" {
  tab = arranging_two_words()
  tab.press("w")
  for _ in 0..16 { tab.press("shift+left") }
  expect tab.count(css(".word-0")) == 5 and selected(tab) == "4 5"
}

test "on any screen, the buttons fit, and stay put when the sample is first changed" {
  set_time_limit(120s)
  tab = open_tab("/")
  for button in ["Arrange", "Select all"] { tab.click(button) }
  for (width, height) in [(320, 700), (360, 700), (390, 800), (600, 900), (844, 390), (1024, 640)] {
    tab.resize(width, height)
    before = tab.bounding_box("Smaller").y - tab.bounding_box(css("h1")).y
    tab.click("Smaller")
    expect tab.bounding_box("Smaller").y - tab.bounding_box(css("h1")).y == before
    expect not tab.overflows_horizontally(css("html, #arrange-bar, #arrange-bar button"))
    tab.click("Undo")
  }
}

test "the Escape that puts a clip back leaves the selection" {
  tab = arranging_two_words()
  tab.click("Select word")
  tab.focus("Move Stroke 1")
  for key in ["space", "right", "escape"] { tab.press(key) }
  expect clips(tab)[0] == "Stroke 1" and selected(tab) == "4 5" and tab.is_disabled("Undo")
}

test "random use of a selection doesn't break the page" {
  set_time_limit(180s)
  tab = arranging_two_words()
  tab.click("Select word")
  tab.set_frame_rate(5)
  tab.run_random_steps(80)
}
