import test_tabs { css, open_tab, wait }
import ./person { blank_card, clips, clock, draw, ink, open_with_taps }

with test_tabs

test "each stroke becomes a clip, which is named for what it is" {
  tab = blank_card()
  expect tab.is_visible("Each stroke that you draw becomes a clip here.")
  draw(tab, [(1000, 1000), (1000, 1600)])
  draw(tab, [(800, 1200), (1200, 1200)])
  draw(tab, [(1000, 800)])
  expect clips(tab) == ["Stroke 1", "Crossbar 2", "Dot 3"]
}

test "the clips of a word share a color" {
  tab = open_tab("/")
  expect List.filled_by(5, word => tab.count(css(".word-{word}"))) == [7, 1, 4, 9, 1]
}

test "scrubbing shows what has been written by then" {
  tab = open_with_taps()
  expect clock(tab) == "1.20 / 1.20 s"
  tab.type("Playhead", "41")
  expect clock(tab) == "0.41 / 1.20 s" and ink(tab) == ["10,10 to 10,10"]
  tab.type("Playhead", "43")
  expect ink(tab) == ["10,10 to 10,10", "16,10 to 16,10"]
  expect tab.attribute(css(".pen"), "transform") == "translate(1600 1000)"
  expect tab.count(css(".unwritten[opacity='0.11']")) == 2
  expect tab.texts(css(".current")) == ["Stroke 2"]
}

test "Play starts over from the end, and goes on from a pause" {
  tab = open_with_taps()
  tab.click("Play")
  wait(800ms)
  tab.click("Pause")
  wait(5s)
  expect ink(tab).size == 2
  tab.click("Play")
  wait(500ms)
  expect clock(tab) == "1.20 / 1.20 s" and tab.is_visible("Play")
}

test "the clips and the playhead line up with the ruler at any zoom" {
  tab = open_with_taps()
  tab.type("Zoom", "500")
  tab.type("Playhead", "50")
  zero = tab.bounding_box(css(".ruler")).x
  expect tab.bounding_boxes(css(".clip")).map(box => (box.x - zero, box.width))
    == [(60.0, 40.0), (210.0, 40.0), (560.0, 40.0)]
  expect tab.bounding_box(css(".playhead")).x + 1.0 - zero == 250.0
}

test "a click on a clip brings the playhead to that point" {
  tab = open_with_taps()
  tab.type("Zoom", "500")
  tab.click(css(".clip", text: "Stroke 2"))
  expect clock(tab) == "0.46 / 1.20 s"
}

test "dragging a clip changes the order of writing" {
  tab = open_with_taps()
  tab.point_at(css(".clips"), 25.0, 30.0)
  tab.pointer_down()
  for x in [60.0, 120.0, 188.0] {
    tab.point_at(css(".clips"), x, 30.0)
    wait(300ms)
  }

  tab.pointer_up()
  expect clips(tab) == ["Stroke 2", "Stroke 3", "Stroke 1"]
  expect ink(tab) == ["16,10 to 16,10", "46,10 to 46,10", "10,10 to 10,10"]
}

test "the track scrolls to show a word that's selected or moved, and leaves the playhead" {
  tab = open_tab("/")
  tab.press_in("Playhead", "end")
  tab.click("Arrange")
  draw(tab, [(1450, 760)])
  expect tab.count(css(".selected")) == 7
    and 0.0 < tab.bounding_boxes(css(".selected"))[0].x < 1280.0
  tab.press("shift+left")
  expect 0.0 < tab.bounding_boxes(css(".selected"))[0].x < 1280.0 and ink(tab).size == 22
}

test "the track scrolls to keep the playhead in view" {
  tab = open_tab("/")
  tab.type("Playhead", "1300")
  expect 0.0 < tab.bounding_box(css(".playhead")).x < 1280.0
}
