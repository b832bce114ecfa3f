import test_tabs { BrowserTab, css, wait }
import ../rules/shapes { line }
import ./person { card_of_uprights, clips, clock, ink, open_with, open_with_taps }

with test_tabs

fn heading(tab: BrowserTab) -> Text { tab.texts(css(".inspector hgroup"))[0] }

fn last_frame(tab: BrowserTab) -> List<Text> {
  tab.press_in("Playhead", "end")
  ink(tab)
}

// The line is written from 0.12 to 0.56 s, and its speed is symmetric, so its middle is at 0.34 s.
fn halfway_along_a_line() -> BrowserTab {
  tab = open_with([line(1000, 1000, 3000, 1000)])
  tab.type("Playhead", "34")
  expect ink(tab) == ["10,10 to 20,10"]
  tab
}

test "a stroke is split under the playhead, and its parts change places" {
  tab = halfway_along_a_line()
  tab.click("Split")
  expect clips(tab) == ["Stroke 1, part 1", "Stroke 1, part 2"] and clock(tab) == "0.34 / 0.56 s"
  expect tab.is_disabled("Split") and tab.is_disabled("Later")
  expect tab.attribute(css(".current .part"), "d")?.starts_with("M2000 1000L2020 1000") == true
  tab.click("Earlier")
  expect clips(tab) == ["Stroke 1, part 2", "Stroke 1, part 1"]
  expect tab.is_disabled("Join") and tab.is_disabled("Earlier")
  expect last_frame(tab) == ["20,10 to 30,10", "10,10 to 20,10"]
}

test "Join puts a split stroke together again" {
  tab = halfway_along_a_line()
  tab.click("Split")
  tab.click("Join")
  expect clips(tab) == ["Stroke 1"] and last_frame(tab) == ["10,10 to 30,10"]
}

test "a reversed clip is written from its other end" {
  tab = halfway_along_a_line()
  tab.click("Reverse")
  expect ink(tab) == ["30,10 to 20,10"]
}

test "Erase takes every part of the stroke" {
  tab = halfway_along_a_line()
  tab.click("Split")
  tab.click("Erase")
  expect ink(tab).is_empty() and tab.is_visible("How it works")
}

test "Later and Erase act on the clip under the playhead" {
  tab = open_with_taps()
  tab.type("Playhead", "15")
  tab.click("Later")
  expect clips(tab) == ["Stroke 2", "Stroke 1", "Stroke 3"]
  expect tab.attribute(css(".halo"), "d") == "M1000 1000L1000 1000"
  tab.click("Erase")
  expect last_frame(tab) == ["16,10 to 16,10", "46,10 to 46,10"] and tab.count(css(".halo")) == 0
}

test "a playhead that Erase leaves past the end rests there, and follows the end after Undo" {
  tab = open_with_taps()
  tab.type("Playhead", "115")
  tab.click("Erase")
  expect clock(tab) == "0.50 / 0.50 s"
  tab.click("Undo")
  expect clock(tab) == "1.20 / 1.20 s"
}

test "the playhead stays on a clip while it's retimed" {
  tab = open_with_taps()
  tab.type("Playhead", "46")
  expect heading(tab) == "Stroke 2 Clip 2 of 3, from 0.42 to 0.50 s"
  tab.type("Speed", "50")
  tab.type("Pause before", "1000")
  expect heading(tab) == "Stroke 2 Clip 2 of 3, from 1.42 to 1.58 s"
  expect clock(tab) == "1.50 / 2.28 s"
  tab.type("Tempo", "200")
  expect clock(tab) == "1.25 / 1.64 s"
  expect tab.texts(css(".figure")) == ["50%", "1.00 s", "200%"]
}

test "each drag of a slider is one step for Undo" {
  tab = open_with_taps()
  tab.type("Speed", "50")
  tab.point_at("Speed", 100.0, 10.0)
  tab.pointer_down()
  for x in [150.0, 200.0, 300.0] { tab.point_at("Speed", x, 10.0) }
  tab.pointer_up()
  expect tab.value("Speed") == "400"
  tab.click("Undo")
  expect tab.value("Speed") == "50"
}

fn speed_and_direction(tab: BrowserTab) -> Text {
  is_reversed = tab.attribute("Reverse", "aria-pressed") == "true"
  "{tab.value("Speed")}% {if is_reversed { "backward" } else { "forward" }}"
}

test "Reverse is a step of its own for Undo, even in the middle of a slider's drag" {
  tab = card_of_uprights([1000])
  width = tab.bounding_box("Speed").width
  tab.point_at("Speed", width / 5.0, 10.0)
  tab.pointer_down()
  tab.point_at("Speed", width / 2.0, 10.0)
  halfway = tab.value("Speed")
  expect halfway is "210" | "215"
  tab.press("r")
  tab.point_at("Speed", width, 10.0)
  tab.pointer_up()
  expect speed_and_direction(tab) == "400% backward"
  for expected in ["{halfway}% backward", "{halfway}% forward", "100% forward"] {
    tab.click("Undo")
    expect speed_and_direction(tab) == expected
  }
}

test "reaching for a control stops the playing, before another clip comes under it" {
  tab = open_with_taps()
  tab.click("Play")
  wait(300ms)
  tab.hover("Erase")
  tab.pointer_down()
  wait(500ms)
  tab.pointer_up()
  expect last_frame(tab) == ["10,10 to 10,10", "46,10 to 46,10"]
}

test "an edit stops the playing" {
  tab = open_with_taps()
  tab.click("Play")
  wait(300ms)
  tab.click("Later")
  expect clips(tab) == ["Stroke 1", "Stroke 3", "Stroke 2"] and tab.is_visible("Play")
}
