import test_tabs { css, wait }
import ../rules/treasure { id_of }
import ../visits { click_each, moves_until, open_game, opening, sample_seeds }

with test_tabs

// This is the opening that README.md gives.
test "on any deal, the hint follows the vases as they find homes, and the answers come" {
  set_time_limit(120s)
  tab = open_game(seed: each(sample_seeds))
  expect tab.texts(css(".hint"))
    == ["Pick a vase from your cupboard, and then an embassy to give it to."]

  click_each(tab, ["Porcelain Vase", "Hochstolz", "Present it"])
  expect tab.texts(css("dialog q")) == ["Magnificent. My mustache is at attention."]
  tab.click("Take your leave")
  expect tab.texts(css(".hint")) == ["Find homes for the rest, and then press Next month."]

  click_each(tab, ["Copper Vase", "Kinsai", "Present it"])
  expect tab.texts(css("dialog q, .outcome b"))
    == ["The Ministry of Replies will be informed.", "+6 credit."]
  click_each(tab, ["Take your leave", "Lacquer Vase", "Zaffara", "Present it"])
  expect tab.texts(css("dialog q, .outcome b"))
    == ["You are too generous, and I shall have to be more so.", "+5 credit."]
  tab.click("Take your leave")
  expect tab.texts(css(".hint")) == ["Now press Next month until the answers come."]

  var answers = List<Text>()
  for _ in 0..3 {
    tab.click("Next month")
    wait(1s)
    for letter in tab.texts(css(".letters p")).filter(it => it.contains(" answers your ")) {
      answers.push("{tab.texts(css("#date"))[0]}: {letter.cut(' ').0}")
    }
  }

  expect answers == ["May 1784: Zaffara", "June 1784: Hochstolz"]
}

test "a new month brings an answer, an invitation and gossip" {
  tab = open_game(moves: opening(0))
  tab.click("Next month")
  expect tab.texts(css(".letters p")) == [
    "Tulpen answers your Copper Vase with the Jade Goblet.",
    "Dunmarrow invites you to a christening in July, with Tulpen and Borovia. The standard is 50.",
  ]
  expect tab.is_visible("A crate marked “fragile” left Tulpen for Zaffara.")
  expect tab.is_visible("Hochstolz showed something porcelain to Borovia and Tulpen.")
}

test "the post gives an unasked present's deadline, and keeps last month's gossip" {
  tab = open_game(moves: opening(2))
  expect tab.texts(css(".letters p")) == [
    "Serenza answers your Lacquer Vase with the Porcelain Fan.",
    "Dunmarrow sends the Gold Fan unasked, and expects something finer by the end of August.",
  ]

  tab.click("Older gossip")
  expect tab.texts(css("details h3")) == ["April 1784"]
  expect tab.texts(css("details li"))[0] == "A crate marked “fragile” left Tulpen for Zaffara."
  tab.click("Examine the Gold Fan")
  expect tab.texts(css(".portrait h2")) == ["Gold Fan"]
}

test "a court that's outdone says so" {
  tab = open_game(moves: moves_until(move => move == :give(id_of(:silver, :songbird), :kinsai)))
  expect tab.is_visible("Serenza can’t outdo your Copper Elephant, and admits it. +71 credit.")
}

test "the post names each guest's present, and its value to the host" {
  tab = open_game(moves: opening(4))
  expect tab.texts(css(".letters p")) == [
    "Tulpen brings the Lacquer Songbird to Dunmarrow, who values it at 77. Borovia looks on.",
    "Borovia brings the Lapis Saber to Dunmarrow, who values it at 60. Tulpen looks on.",
  ]
}

test "the post says that a guest who owes you an answer has brought nothing" {
  tab = open_game(moves: opening(3) + [:give(id_of(:porcelain, :fan), :borovia), :end_month])
  expect tab.texts(css(".letters p")).last() == "Borovia comes to Dunmarrow empty-handed."
}
