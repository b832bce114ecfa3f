import test_tabs { open_tab }
import ../rules/shapes { line }
import ./person { blank_card, draw, ink, open_with }

with test_tabs

test "Undo and Redo go a stroke at a time, and bring back a cleared card" {
  tab = blank_card()
  draw(tab, [(1000, 1000), (2000, 1000)])
  draw(tab, [(1000, 2000), (2000, 2000)])
  tab.click("Clear the card")
  expect ink(tab).is_empty()
  tab.click("Undo")
  tab.click("Undo")
  expect ink(tab) == ["10,10 to 20,10"]
  tab.click("Redo")
  expect ink(tab) == ["10,10 to 20,10", "10,20 to 20,20"]
}

test "the card outlasts a reload" {
  tab = blank_card()
  draw(tab, [(1000, 1000), (2000, 1000)])
  tab.reload()
  expect ink(tab) == ["10,10 to 20,10"]
}

test "a card that an earlier version kept is carried on, and doesn't come back once it's cleared" {
  tab = open_with([line(1000, 1000, 2000, 1000)])
  draw(tab, [(1000, 2000), (2000, 2000)])
  tab.reload()
  expect ink(tab) == ["10,10 to 20,10", "10,20 to 20,20"]
  tab.click("Clear the card")
  tab.reload()
  expect tab.is_visible("Write your names here")
}

test "two tabs share a card, and Undo can't erase the other's work" {
  tab = blank_card()
  other = open_tab("/")
  draw(tab, [(1000, 1000), (2000, 1000)])
  draw(other, [(1000, 2000), (2000, 2000)])
  expect ink(tab) == ["10,10 to 20,10", "10,20 to 20,20"]
  expect tab.is_disabled("Undo")
}

test "drawing goes on when the browser's storage is full" {
  tab = blank_card()
  tab.set_storage_full(true)
  draw(tab, [(1000, 1000), (2000, 1000)])
  draw(tab, [(1000, 2000), (2000, 2000)])
  expect ink(tab) == ["10,10 to 20,10", "10,20 to 20,20"]
}

test "a damaged save gives the sample" {
  tab = blank_card()
  tab.store(:unsent, "card", "\{\"track\":")
  tab.reload()
  expect tab.is_visible("This is a sample.")
}

test "a double click on Start your own doesn't bring the sample back" {
  tab = open_tab("/")
  tab.double_click("Start your own")
  expect tab.is_visible("Write your names here")
  tab.click("Show the sample")
  expect tab.is_visible("This is a sample.")
}
