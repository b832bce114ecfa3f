// What a person does and sees, for the page tests.
import json
import test_tabs { BrowserTab, css, open_blank_tab, open_tab }
import ../rules/card { Card }
import ../rules/shapes { tap, track_of, two_words }
import ../rules/stroke { Stroke }

pub fn paper() -> Text { css("#card") }

pub fn blank_card() -> BrowserTab {
  tab = open_tab("/")
  tab.click("Start your own")
  tab
}

// Puts the pointer down and takes it through these places, without lifting it.
pub fn begin_stroke(tab: BrowserTab, places: [(Int, Int)]) {
  for i, (x, y) in places {
    tab.point_at(paper(), F64(x), F64(y))
    if i == 0 { tab.pointer_down() }
  }
}

pub fn draw(tab: BrowserTab, places: [(Int, Int)]) {
  begin_stroke(tab, places)
  tab.pointer_up()
}

pub fn draw_uprights(tab: BrowserTab, places: [Int]) {
  for x in places { draw(tab, [(x, 900), (x, 1500)]) }
}

pub fn card_of_uprights(places: [Int]) -> BrowserTab {
  tab = blank_card()
  draw_uprights(tab, places)
  tab
}

// Where each line of the italic nib's ink starts and ends, in hundreds of units, as "10,5 to 20,5".
pub fn ink(tab: BrowserTab) -> List<Text> {
  List.filled_by(tab.count(css(".ink")), i => {
    path = tab.attribute(css("#writing > g:nth-child({i + 1}) > .ink"), "d") else panic("no path")
    places = path.replace("M", "").split('L').list()
    "{unstretched(places[0])} to {unstretched(places[places.size - 1])}"
  })
}

fn unstretched(place: Str) -> Text {
  [along, across] = place.words().list().filter_map(word => word.to_int()) else panic("not a place")
  "{(along / 2 + across / 8 + 50) / 100},{(across / 8 - along / 2 + 50) / 100}"
}

pub fn clips(tab: BrowserTab) -> List<Text> { tab.texts(css(".clip")) }

pub fn clock(tab: BrowserTab) -> Text { tab.texts(css(".clock"))[0] }

// Opens the page on a card that an earlier version kept, as `:unsent` can't be set before a visit.
pub fn open_with(strokes: [Stroke], browser: Str = "tab") -> BrowserTab {
  tab = open_blank_tab(browser: browser)
  tab.store(:local, "card", json.encode(Card { track: track_of(strokes) }))
  tab.visit("/")
  tab
}

// Three taps, which the pen writes from 0.12 to 0.2 s, from 0.42 to 0.5 s, and from 1.12 to 1.2 s.
pub fn open_with_taps() -> BrowserTab {
  open_with([tap(1000, 1000), tap(1600, 1000), tap(4600, 1000)])
}

// The card of two words, with Arrange chosen.
pub fn arranging_two_words() -> BrowserTab {
  tab = open_with(two_words())
  tab.click("Arrange")
  tab
}

// The numbers of the strokes that are selected on the track, in its order, as "1 2 3".
pub fn selected(tab: BrowserTab) -> Text {
  tab.texts(css(".selected .clip"))
    .map(name => Text(name.replace(",", "").words().list()[1]))
    .join(" ")
}

// The card as the page has kept it.
pub fn kept(tab: BrowserTab) -> Card {
  json.try_decode<Card>(tab.stored(:unsent, "card") else "") else panic("no card has been kept")
}

// Where each clip on the track starts and ends, to the unit, as "1000,900 to 1000,1500".
pub fn places(tab: BrowserTab) -> List<Text> {
  List.filled_by(tab.count(css(".clip")), i => {
    path = tab.attribute(css(".clips > :nth-child({i + 1}) .part"), "d") else panic("no path")
    points = path.replace("M", "").replace(" ", ",").split('L').list()
    "{points[0]} to {points[points.size - 1]}"
  })
}

pub fn tab_to(tab: BrowserTab, label: Str) {
  for _ in 0..30 {
    if tab.is_focused(label) { return }
    tab.press("tab")
  }

  panic("Tab doesn't reach it")
}

pub fn save_each_format(tab: BrowserTab) {
  for format in ["GIF", "Web page", "SVG picture"] {
    for choice in ["Save animation", format, "Download"] { tab.click(choice) }
  }
}
