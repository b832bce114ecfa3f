import test_tabs { BrowserTab, css, open_tab, wait }
import ./person { begin_stroke, blank_card, clock, draw, ink, paper }

with test_tabs

test "strokes and taps appear where they're drawn" {
  tab = blank_card()
  expect tab.is_visible("Write your names here") and tab.is_disabled("Play")
  draw(tab, [(1000, 1000), (2000, 1500), (3000, 500)])
  draw(tab, [(4000, 3000)])
  expect ink(tab) == ["10,10 to 30,5", "40,30 to 40,30"]
  expect not tab.is_visible("Write your names here")
}

test "a hesitant stroke plays for as long as a brisk one" {
  tab = blank_card()
  draw(tab, [(1000, 1000), (2000, 1500), (3000, 500)])
  brisk = tab.texts(css(".clock"))
  tab.click("Undo")
  expect tab.texts(css(".clock")) == ["0.00 / 0.00 s"]
  begin_stroke(tab, [(1000, 1000), (2000, 1500)])
  wait(1m)
  tab.point_at(paper(), 3000.0, 500.0)
  tab.pointer_up()
  expect tab.texts(css(".clock")) == brisk
}

test "on a phone, a rest that flickers by a pixel isn't played back" {
  tab = blank_card()
  tab.resize(390, 800)
  draw(tab, [(1000, 1000), (2000, 1000), (3000, 1000)])
  brisk = tab.texts(css(".clock"))
  tab.click("Undo")
  resting = List.filled_by(41, i => (2000, 1000 + i % 2 * 18))
  draw(tab, [(1000, 1000)] + resting + [(3000, 1000)])
  expect tab.texts(css(".clock")) == brisk
}

// Draws a line with a rest in its middle, and takes it back. `tremble` is in pixels.
fn time_with_rest(tab: BrowserTab, tremble: [(Int, Int)], rounds: Int) -> Text {
  pixel = (6000.0 / tab.bounding_box(paper()).width).to_int_clamped(1)
  round = tremble.map(((x, y)) => (2000 + x * pixel, 1000 + y * pixel))
  draw(tab, [(1000, 1000)] + List.filled(rounds, round).flatten() + [(3000, 1000)])
  time = clock(tab)
  tab.press("ctrl+z")
  time
}

test "on any screen, a long rest plays as a short one does, if it trembles by up to two pixels" {
  set_time_limit(180s)
  tab = blank_card()
  trembles: List<List<(Int, Int)>> = [
    [(0, 0), (0, 2)],
    [(0, 0), (-2, 0)],
    [(0, 0), (1, 1), (2, 0), (1, -1)],
  ]
  for width in [320, 390, 700, 1000, 1920] {
    tab.resize(width, 900)
    for tremble in trembles {
      expect time_with_rest(tab, tremble, 4) == time_with_rest(tab, tremble, 1)
    }
  }
}

test "a stroke that runs off the card stops at its edge" {
  tab = blank_card()
  draw(tab, [(5000, 1000), (6400, 1000)])
  expect ink(tab) == ["50,10 to 60,10"]
}

test "Escape abandons a stroke" {
  tab = blank_card()
  begin_stroke(tab, [(1000, 1000), (2000, 1000)])
  expect tab.count(css(".wet")) == 1
  tab.press("escape")
  tab.pointer_up()
  expect tab.count(css(".wet, .ink")) == 0
}

test "a second finger doesn't draw, and an interrupted stroke is kept" {
  tab = blank_card()
  tab.finger_down(paper(), 1000.0, 1000.0)
  tab.finger_down(paper(), 4000.0, 3000.0, finger: 2)
  tab.finger_move(paper(), 4500.0, 3000.0, finger: 2)
  tab.finger_up(finger: 2)
  tab.finger_move(paper(), 2000.0, 1000.0)
  tab.cancel_touch()
  expect ink(tab) == ["10,10 to 20,10"]
}

test "drawing stops the playing, and shows the whole card" {
  tab = open_tab("/")
  expect tab.is_visible("Pause")
  draw(tab, [(1000, 3000), (1500, 3000)])
  expect tab.is_visible("Play") and tab.count(css(".ink")) == 23
}

test "a steady hand leaves out a twitch" {
  tab = blank_card()
  twitch = [(1000, 1000), (1050, 1000), (1000, 1000)]
  draw(tab, twitch)
  expect tab.attribute(css(".ink"), "d")?.bytes.count(byte => byte == 'L') == 4
  tab.click("Undo")
  tab.click("Steady hand")
  draw(tab, twitch)
  expect tab.attribute(css(".ink"), "d")?.bytes.count(byte => byte == 'L') == 1
}

test "the guides come and go" {
  tab = blank_card()
  tab.click("Guides")
  expect tab.count(css(".guides")) == 1
  tab.click("Guides")
  expect tab.count(css(".guides")) == 0
}
