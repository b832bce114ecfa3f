import test_tabs { css }
import ./person { clock, open_with_taps }

with test_tabs

test "the stationery changes the card's look, and not its timing" {
  tab = open_with_taps()
  for choice in ["Stationery", "Midnight", "Bold", "None"] { tab.click(choice) }
  tab.reload()
  expect tab.attribute(css("#card > rect"), "fill") == "#171f38"
  expect tab.attribute(css("#writing"), "stroke") == "#efd596"
  expect tab.attribute(css("#writing"), "stroke-width") == "42"
  expect tab.attribute(css("#writing > :first-child .ink"), "d") == "M1000 1000L1000 1000"
  expect tab.attribute(css(".border"), "d") == ""
  expect clock(tab) == "1.20 / 1.20 s"
}
