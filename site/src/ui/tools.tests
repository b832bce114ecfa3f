import test_tabs
import ./person { begin_stroke, blank_card, draw, ink, paper }

with test_tabs

test "Pick brings the playhead to the ink that's touched, and draws nothing" {
  tab = blank_card()
  draw(tab, [(1000, 1000), (3000, 1000)])
  tab.click("Pick")
  draw(tab, [(2500, 1100), (1500, 1100)])
  expect ink(tab) == ["10,10 to 15,10"]
  tab.point_at(paper(), 2800.0, 1000.0)
  draw(tab, [(4000, 3000)])
  expect ink(tab) == ["10,10 to 15,10"]
  tab.click("Erase")
  draw(tab, [(4000, 3000)])
  expect ink(tab) == ["40,30 to 40,30"]
}

test "choosing Arrange partway through a stroke keeps it, and draws no more" {
  tab = blank_card()
  draw(tab, [(1000, 1000), (2000, 1000)])
  begin_stroke(tab, [(1000, 2000), (2000, 2000)])
  tab.press("a")
  tab.point_at(paper(), 4000.0, 3000.0)
  tab.pointer_up()
  expect ink(tab) == ["10,10 to 20,10", "10,20 to 20,20"]
}

test "choosing Pick partway through a stroke lets it go on" {
  tab = blank_card()
  draw(tab, [(1000, 1000), (2000, 1000)])
  begin_stroke(tab, [(1000, 2000), (2000, 2000)])
  tab.press("p")
  tab.point_at(paper(), 1500.0, 1000.0)
  tab.pointer_up()
  expect ink(tab) == ["10,10 to 20,10", "10,20 to 15,10"]
  expect tab.attribute("Pick", "aria-pressed") == "true"
}
