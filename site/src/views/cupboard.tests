import test_tabs { css, open_tab, wait }
import ../visits { lies_within, open_game, opening }

with test_tabs

test "you arrive with three vases, one of them cracked" {
  tab = open_tab("/")
  expect tab.texts(css("#cupboard .ticket"))
    == ["Porcelain Vase 24", "Copper Vase 20", "Lacquer Vase 20"]
  expect tab.count(css("#cupboard .crack")) == 1
  expect tab.count(css("[aria-label='Lacquer Vase'] .crack")) == 1
}

test "a question mark is on its treasure's own label, on every shelf and at any width" {
  set_time_limit(180s)
  tab = open_game(moves: opening(3))
  tab.resize(each(360, 390, 1366), 800)
  for door in ["", "Aurelle", "Your embassy", "Magpie’s shop"] {
    if door != "" { tab.click(door) }
    wait(1s)
    piece = "{if door == "" { "#cupboard" } else { "dialog" }} .piece:has(.doubt)"
    (pieces, tickets) = (tab.bounding_boxes(css(piece)), tab.bounding_boxes(css("{piece} .ticket")))
    expect pieces.size >= 2

    for i, mark in tab.bounding_boxes(css("{piece} .doubt")) {
      expect (mark.y, mark.height) == (tickets[i].y, tickets[i].height)
      expect (mark.x + mark.width - tickets[i].x).abs() < 0.5
      expect lies_within(mark, pieces[i]) and lies_within(tickets[i], pieces[i])
    }

    if door != "" { tab.click("Close") }
  }
}
