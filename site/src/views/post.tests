import test_tabs { css }
import ../rules/treasure { id_of }
import ../visits { moves_until, open_game, opening }

with test_tabs

test "a new month brings an answer, an invitation and gossip" {
  tab = open_game(moves: opening(0))
  tab.click("Next month")
  expect tab.texts(css(".letters p")) == [
    "Tulpen answers your Copper Vase with the Jade Goblet.",
    "Dunmarrow invites you to a christening in July, with Tulpen and Borovia. The standard is 50.",
  ]
  expect tab.is_visible("A crate marked “fragile” left Tulpen for Zaffara.")
  expect tab.is_visible("Hochstolz showed something porcelain to Borovia and Tulpen.")
}

test "the post gives an unasked present's deadline, and keeps last month's gossip" {
  tab = open_game(moves: opening(2))
  expect tab.texts(css(".letters p")) == [
    "Serenza answers your Lacquer Vase with the Porcelain Fan.",
    "Dunmarrow sends the Gold Fan unasked, and expects something finer by the end of August.",
  ]

  tab.click("Older gossip")
  expect tab.texts(css("details h3")) == ["April 1784"]
  expect tab.texts(css("details li"))[0] == "A crate marked “fragile” left Tulpen for Zaffara."
  tab.click("Examine the Gold Fan")
  expect tab.texts(css(".portrait h2")) == ["Gold Fan"]
}

test "a court that's outdone says so" {
  tab = open_game(moves: moves_until(move => move == :give(id_of(:silver, :songbird), :kinsai)))
  expect tab.is_visible("Serenza can’t outdo your Copper Elephant, and admits it. +71 credit.")
}

test "the post names each guest's present, and its value to the host" {
  tab = open_game(moves: opening(4))
  expect tab.texts(css(".letters p")) == [
    "Tulpen brings the Lacquer Songbird to Dunmarrow, who values it at 77. Borovia looks on.",
    "Borovia brings the Lapis Saber to Dunmarrow, who values it at 60. Tulpen looks on.",
  ]
}

test "the post says that a guest who owes you an answer has brought nothing" {
  tab = open_game(moves: opening(3) + [:give(id_of(:porcelain, :fan), :borovia), :end_month])
  expect tab.texts(css(".letters p")).last() == "Borovia comes to Dunmarrow empty-handed."
}
