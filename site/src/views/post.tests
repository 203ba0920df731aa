import test_tabs { css, wait }
import ../rules/treasure { id_of }
import ../visits { click_each, lies_within, moves_until, open_game, opening }

with test_tabs

test "the month turns once for a double click, and brings an answer and gossip" {
  set_time_limit(120s)
  tab = open_game(moves: opening(0))
  expect tab.texts(css("header dd")) == ["0", "64", "0 of 5"]
  expect tab.is_visible("Nothing here but dust.")

  tab.double_click("Next month")
  expect tab.texts(css("#date")) == ["April 1784"] and tab.texts(css("#fortune")) == ["85"]
  expect tab.texts(css(".letters p")) == [
    "Tulpen answers your Copper Vase with the Jade Goblet.",
    "Dunmarrow invites you to a christening in July, with Tulpen and Borovia. The standard is 50.",
  ]
  expect tab.texts(css("#cupboard .ticket")) == ["Jade Goblet 41"]
  expect tab.is_visible("A crate marked “fragile” left Tulpen for Zaffara.")
  expect tab.is_visible("Hochstolz showed something porcelain to Borovia and Tulpen.")

  // Tulpen's door is the second in its row, and yours is the third.
  flight = tab.attribute(css(".parcel.for-you"), "style") else ""
  expect flight.contains("--from-x: 27%") and flight.contains("left: 47%")
}

test "you're warned before an unanswered present costs you credit" {
  tab = open_game(moves: opening(5))
  expect tab.texts(css("#at-dunmarrow small")) == ["Beat 32 by August", "♥ copper, teapots"]
  tab.click("Next month")
  expect tab.is_visible("You haven’t answered Dunmarrow, which will cost 14 credit.")
  tab.click("Not yet")
  expect tab.texts(css("#date")) == ["August 1784"]

  tab.click("Next month")
  tab.click("Let it end")
  expect tab.is_visible("You never answered Dunmarrow for the Gold Fan. −14 credit.")
  wait(1s)
  tab.click("Dunmarrow")
  expect tab.is_visible("Nose in the air") and tab.is_visible("Your credit: -14")
}

expect [1, 10, 11, 24].map(words.date)
  == ["March 1784", "December 1784", "January 1785", "February 1786"]

test "the post gives an unasked present's deadline, and keeps last month's gossip" {
  tab = open_game(moves: opening(2))
  expect tab.texts(css(".letters p")) == [
    "Serenza answers your Lacquer Vase with the Porcelain Fan.",
    "Dunmarrow sends the Gold Fan unasked, and expects something finer by the end of August.",
  ]

  tab.click("Older gossip")
  expect tab.texts(css("details h3")) == ["April 1784"]
  expect tab.texts(css("details li"))[0] == "A crate marked “fragile” left Tulpen for Zaffara."
  tab.click("Examine the Gold Fan")
  expect tab.texts(css(".portrait h2")) == ["Gold Fan"]
}

test "a court that's outdone says so" {
  tab = open_game(moves: moves_until(move => move == :give(id_of(:silver, :songbird), :kinsai)))
  expect tab.is_visible("Serenza can’t outdo your Copper Elephant, and admits it. +71 credit.")
}

test "the post names each guest's present, and its value to the host" {
  tab = open_game(moves: opening(4))
  expect tab.texts(css(".letters p")) == [
    "Tulpen brings the Lacquer Songbird to Dunmarrow, who values it at 77. Borovia looks on.",
    "Borovia brings the Lapis Saber to Dunmarrow, who values it at 60. Tulpen looks on.",
  ]
}

test "the post says that a guest who owes you an answer has brought nothing" {
  tab = open_game(moves: opening(3) + [:give(id_of(:porcelain, :fan), :borovia), :end_month])
  expect tab.texts(css(".letters p")).last() == "Borovia comes to Dunmarrow empty-handed."
}

test "a new month's letters are in sight, though the desk was scrolled to old gossip" {
  set_time_limit(120s)
  tab = open_game(moves: opening(12))
  tab.resize(1366, 768)
  tab.click("Older gossip")
  tab.scroll_by(css("aside"), 0.0, 1000.0)
  desk = tab.bounding_box(css("aside"))
  expect not lies_within(tab.bounding_box(css("aside h2")), desk)

  click_each(tab, ["Next month", "Let it end"])
  for words in ["The April post", "You never answered Serenza for the Gold Saber. −28 credit."] {
    expect lies_within(tab.bounding_box(css("aside :is(h2, p)", text: words)), desk)
  }
}
