import test_tabs { css }
import ../rules/moves { Move }
import ../visits { open_game, opening }

with test_tabs

test "an invitation stays until its month is over, even with a treasure picked" {
  set_time_limit(120s)
  christening: List<Text> = [
    "Dunmarrow’s christening, July 1784",
    "Guests: Tulpen and Borovia",
    "Standard: 50",
  ]
  wedding: List<Text> = [
    "Tulpen’s wedding, November 1784",
    "Guests: Serenza and Borovia",
    "Standard: 80",
  ]
  (month, card) =
    each((1, List<Text>()), (2, christening), (5, christening), (6, wedding), (22, List<Text>()))

  tab = open_game(moves: List.filled(month - 1, Move.end_month))
  expect tab.texts(css("#invitation p")) == card
  tab.click("Copper Vase")
  expect tab.texts(css("#invitation p")) == card
}

test "only the host's embassy is decorated, and it has fireworks in the month itself" {
  expect open_game().count(css(".garlands")) == 0
  for months in [1, 3, 4] {
    tab = open_game(moves: opening(months))
    expect tab.count(css(".garlands")) == 1 and tab.count(css("#at-dunmarrow .garlands")) == 1
    expect tab.count(css("#at-dunmarrow .fireworks")) == if months == 4 { 1 } else { 0 }
  }
}

test "the invitation is still on the screen when you reach the last embassy" {
  set_time_limit(180s)
  tab = open_game(moves: opening(4))
  (width, height) = each((360, 740), (1366, 768))
  tab.resize(width, height)
  tab.click("Jade Goblet")
  tab.focus("Zaffara")

  card = tab.bounding_box(css("#invitation"))
  expect card.y >= 0.0 and card.y + card.height < F64(height) / 4.0
  expect not card.overlaps(tab.bounding_box("Zaffara"))
  expect not tab.overflows_horizontally(css("html"))
}
