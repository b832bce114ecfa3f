// What a person does and sees, for the page tests.
import test_tabs { BrowserTab, css, open_tab }

pub fn card() -> Text { css("#card") }

pub fn blank_card() -> BrowserTab {
  tab = open_tab("/")
  tab.click("Start your own")
  tab
}

// Puts the pointer down and takes it through these places, without lifting it.
pub fn begin_stroke(tab: BrowserTab, places: [(Int, Int)]) {
  for i, (x, y) in places {
    tab.point_at(card(), F64(x), F64(y))
    if i == 0 { tab.pointer_down() }
  }
}

pub fn draw(tab: BrowserTab, places: [(Int, Int)]) {
  begin_stroke(tab, places)
  tab.pointer_up()
}

// Where each line of the italic nib's ink starts and ends, in hundreds of units, as "10,5 to 20,5".
pub fn ink(tab: BrowserTab) -> List<Text> {
  List.filled_by(tab.count(css(".ink")), i => {
    path = tab.attribute(css("#writing > g:nth-child({i + 1}) > .ink"), "d") else panic("no path")
    places = path.replace("M", "").split('L').list()
    "{unstretched(places[0])} to {unstretched(places[places.size - 1])}"
  })
}

fn unstretched(place: Str) -> Text {
  [along, across] = place.words().list().filter_map(word => word.to_int()) else panic("not a place")
  "{(along / 2 + across / 8 + 50) / 100},{(across / 8 - along / 2 + 50) / 100}"
}
