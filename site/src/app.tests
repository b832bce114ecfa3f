import test_tabs { css, open_tab, wait }

with test_tabs

test "the sample writes itself, and the pen leaves when it's done" {
  set_time_limit(120s)
  tab = open_tab("/")
  tab.set_frame_rate(10)
  wait(400ms)
  expect tab.count(css(".ink")) == 1 and tab.count(css(".pen")) == 1
  wait(16s)
  expect tab.count(css(".ink")) == 22 and tab.count(css(".pen, .unwritten")) == 0
}
