import test_tabs { css, wait }
import ../files/svg_viewer { shown }
import ./person { blank_card, clips, draw, draw_uprights, open_with_taps }

with test_tabs

test "an empty card can't be saved" { expect blank_card().is_disabled("Save animation") }

test "README.md's example gives its file" {
  tab = blank_card()
  draw_uprights(tab, [1500])
  draw(tab, [(1250, 900), (1750, 900)])
  draw(tab, [(1850, 1150), (1850, 1500)])
  draw(tab, [(1850, 980)])
  draw(tab, [(2020, 1500), (2020, 1150), (2210, 1400), (2400, 1150), (2400, 1500)])
  tab.click("Save them for each word’s end")
  expect clips(tab) == ["Stroke 1", "Stroke 3", "Stroke 5", "Crossbar 2", "Dot 4"]
  tab.click("Save animation")
  tab.type("Title", "Tim and Ann")
  tab.click("Download")
  expect tab.downloads().map(file => file.name) == ["Tim-and-Ann.gif"]
}

test "the preview plays, rests and starts again" {
  tab = open_with_taps()
  tab.click("Save animation")
  wait(800ms)
  expect tab.count(css(".preview .ink")) == 2
  wait(3s)
  expect tab.count(css(".preview .ink")) == 3
  wait(700ms)
  expect tab.count(css(".preview .ink")) == 1
}

test "the saved picture has the card's order, timing and look" {
  tab = open_with_taps()
  tab.click("Earlier")
  tab.type("Tempo", "200")
  for choice in ["Stationery", "Claret", "Fine", "Save animation", "SVG picture"] {
    tab.click(choice)
  }

  tab.type("Title", "Ana & Bo")
  expect tab.has_text(css("figcaption"), "0.85 seconds")
  tab.click("Download")
  [file] = tab.downloads() else panic("there should be one download")
  expect file.name == "Ana-and-Bo.svg"
  paths = file.text().split_text("<path ").list().map(piece => Text(piece))
  expect paths[0].contains(`fill="#531626"`)
    and paths[0].contains(`begin="0s;clock.end" dur="3.850000s"`)
  expect paths[3].starts_with(`d="M4600 1000`) and paths[3].contains("clock.begin+0.460000s")
  expect paths[4].starts_with(`d="M1600 1000`) and paths[4].contains("clock.begin+0.810000s")
}

test "a stroke goes from the pointer to the last frame whole, on the page and in the file" {
  tab = blank_card()
  for choice in ["Stationery", "Fine", "Timing"] { tab.click(choice) }
  draw(tab, [(1000, 1000), (1060, 1000), (1060, 1060)])

  // This splits it one step past its middle, and reverses the second part.
  for key in ["[", ".", "s", "r"] { tab.press(key) }
  tab.click("Earlier")
  tab.press_in("Playhead", "end")
  on_page =
    [1, 2].map(number => tab.attribute(css("#writing > :nth-child({number}) > .ink"), "d") else "")
  expect on_page == ["M1060 1060L1060 1030", "M1000 1000L1030 1000L1060 1000L1060 1030"]

  for choice in ["Save animation", "Web page", "Download"] { tab.click(choice) }
  in_file = shown(tab.downloads()[0].text(), 3_000_000)
  expect in_file.map(line => "M" + line.map(place => "{place.x} {place.y}").join("L")) == on_page
}

test "a web page can be saved to play just once, and Cancel saves nothing" {
  tab = open_with_taps()
  for choice in ["Save animation", "Web page", "Repeat after a short rest", "Cancel"] {
    tab.click(choice)
  }

  expect tab.downloads().is_empty()
  tab.click("Save animation")
  tab.click("Download")
  [file] = tab.downloads() else panic("there should be one download")
  expect file.name == "Our-announcement.html"
  expect file.text().starts_with("<!doctype html>") and file.text().contains(`begin="0s" `)
}

test "a GIF is saved unless another format is chosen" {
  tab = open_with_taps()
  tab.click("Save animation")
  tab.click("Download")
  [file] = tab.downloads() else panic("there should be one download")
  expect file.name == "Our-announcement.gif" and file.body.starts_with("GIF89a")
  expect file.body.le16(6) == 1200 and file.body.le16(8) == 720 and file.body.contains("NETSCAPE")
  for choice in ["Save animation", "Repeat after a short rest", "Download"] { tab.click(choice) }
  expect not tab.downloads()[1].body.contains("NETSCAPE")
}
