import test_tabs { css, open_blank_tab, open_tab, wait }
import ./rules/shapes { line, tap }
import ./ui/person { blank_card, ink, open_with, paper }

with test_tabs

test "the sample writes itself, and the pen leaves when it's done" {
  set_time_limit(120s)
  tab = open_tab("/")
  tab.set_frame_rate(10)
  wait(400ms)
  expect tab.count(css(".ink")) == 1 and tab.count(css(".pen")) == 1
  wait(16s)
  expect tab.count(css(".ink")) == 22 and tab.count(css(".pen, .unwritten")) == 0
}

test "the page fits a phone either way up, and a finger's ink lands under it" {
  (width, height) = each((390, 800), (844, 390))
  tab = blank_card()
  tab.resize(width, height)
  tab.finger_down(paper(), 1000.0, 500.0)
  tab.finger_move(paper(), 5000.0, 2000.0)
  tab.finger_up()
  expect ink(tab) == ["10,5 to 50,20"]
  expect not tab.overflows_horizontally(css("html"))
}

test "the sample waits to be played for someone who wants less motion" {
  tab = open_blank_tab()
  tab.set_reduced_motion(true)
  tab.visit("/")
  expect tab.is_visible("Play") and tab.count(css(".ink")) == 22
}

test "random use doesn't break the page" {
  set_time_limit(180s)
  tab = open_with([line(1000, 1000, 1000, 1600), tap(1000, 850), line(1150, 1000, 1150, 1600)])
  tab.set_frame_rate(5)
  tab.run_random_steps(120)
}
