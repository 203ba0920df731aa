import test_tabs { css }
import ../rules/moves { Move }
import ../rules/players
import ../visits {
  click_each, moves_until, open_before_eighth_treaty, open_before_last_move, open_game, opening,
  sign_with, without_last_move,
}

with test_tabs

test "an idle ambassador is recalled after 24 months, and can start again" {
  tab = open_game(moves: opening(23))
  expect tab.texts(css("#date")) == ["February 1786"]
  tab.click("Sail home")
  if tab.is_visible("Let it end") { tab.click("Let it end") }
  expect tab.is_visible("Recalled in disgrace") and not tab.is_visible("Sail home")

  // The bars are in proportion, and the last is the tallest, since nothing more was given away.
  fortune = tab.texts(css(".stats dd"))[1].replace(",", "").to_int() else panic("it's a number")
  expect tab.count(css(".chart rect")) == 24
  expect tab.attribute(css("rect[data-tip='April 1784: 85 crowns']"), "height")
    == "{8500 / fortune}"
  expect tab.attribute(css("rect:last-of-type"), "height") == "100"

  // Every secret is told.
  expect tab.texts(css(".history b"))[..2] == ["Your embassy", "Hochstolz"]
  expect tab.count(css(".history li")) > 6 and tab.count(css(".gap")) == 0

  tab.click("Accept another posting")
  expect tab.texts(css("#date")) == ["March 1784"] and tab.count(css("#cupboard .piece")) == 3
}

test "the eighth treaty ends the posting at once" {
  (tab, court) = open_before_eighth_treaty(players.whole_game(30, :lavish))
  expect tab.texts(css("#treaties")) == ["7 of 8"]
  sign_with(tab, court)
  tab.click("Write to the Minister")
  expect tab.is_visible("Cast in bronze") and tab.count(css(".farewell small", text: "signed")) == 8
}

test "a treaty that you can afford is signed as you sail" {
  var played = moves_until(move => move is :sign(_))
  while played.count(move => move == :end_month) < 23 { played.push(Move.end_month) }
  tab = open_game(moves: played)
  ready = tab.count(css(".ready"))
  tab.click("Sail home")
  if tab.is_visible("Let it end") { tab.click("Let it end") }
  expect tab.texts(css(".stats dd"))[0] == "{ready}" and ready > 0
}

test "a treaty that's ready to sign outlasts the charge for an unanswered present" {
  tab = open_before_last_move(players.erratic_game(2595))
  expect tab.texts(css("#at-serenza :is(.credit, .ready)")) == ["91/90", "Ready to sign!"]
  click_each(tab, ["Sail home", "Let it end"])
  expect tab.texts(css(".letters p")) == [
    "Dunmarrow answers your Amethyst Elephant with the Lacquer Songbird.",
    "You never answered Serenza for the Lacquer Vase. −22 credit.",
    "Serenza’s treaty is signed on the quay, for 90 credit.",
  ]
  expect tab.is_visible("Recalled without comment") and tab.texts(css("#purse")) == ["3"]
}

test "the verdict goes by the number of treaties" {
  set_time_limit(120s)
  (seed, signed, title) = each(
    (u32(11), "3", "Recalled with regret"),
    (u32(5), "4", "Recalled with regret"),
    (u32(4), "5", "Knighted"),
    (u32(3), "6", "Knighted"),
    (u32(1), "7", "Ennobled"),
  )
  tab = open_game(moves: players.whole_game(seed, :lavish).moves, seed: seed)
  expect tab.texts(css("main > h2")) == [title] and tab.texts(css(".stats dd"))[0] == signed
}

test "the verdict counts the times that you were caught" {
  tab = open_game(
    moves: opening(1) + [:give(visits.jade_goblet, :tulpen)] + List.filled(23, Move.end_month)
  )
  expect tab.texts(css(".stats dd"))[2] == "1"
}

test "the last post says where the fortune went, and names the one treaty that it brought" {
  tab = open_before_last_move(players.whole_game(464, :lavish))
  expect tab.texts(css("#fortune, #treaties")) == ["1,137", "5 of 5"]
  tab.click("Sail home")
  expect tab.texts(css("#fortune, #treaties")) == ["239", "6 of 8"]
  expect tab.texts(css(".letters p")) == [
    "Hochstolz can’t outdo your Porcelain Fan, and admits it. +99 credit.",
    "Serenza can’t outdo your Amethyst Fan, and admits it. +53 credit.",
    "Your treaties pay 100 crowns.",
    "Serenza’s treaty is signed on the quay, for 90 credit.",
  ]
  expect tab.is_visible("The last post") and not tab.is_visible("Nothing came for you.")
  expect tab.count(css(".awaited")) == 0
}

test "an empty last post says so" {
  tab = open_game(moves: opening(24), seed: 3)
  expect tab.is_visible("Nothing came for you.") and tab.count(css(".letters li")) == 0
}

test "an early eighth treaty has no last post, and says how much of the fortune is still awaited" {
  tab = open_game(moves: players.whole_game(30, :lavish).moves, seed: 30)
  expect tab.texts(css("#purse")) == ["137"] and tab.texts(css(".stats dd"))[1] == "1,144"
  expect tab.texts(css(".awaited"))
    == ["Of your final fortune, 1,007 is in presents still to be answered."]
  expect not tab.is_visible("The last post") and tab.count(css(".letters")) == 0
}

// Between them these have every kind of letter, and the last gets its eighth treaty on the quay.
test "the ending tells of all that sailing changed, and of nothing else" {
  set_time_limit(120s)
  diary = players.whole_game(each(3, 38, 88, 235), :lavish)
  before = without_last_move(diary).replay()
  after = diary.replay()
  letters = open_game(moves: diary.moves, seed: diary.seed).texts(css(".letters p"))

  expect letters.has("Your treaties pay {after.purse - before.purse} crowns.")
  for item in after.cupboard() {
    expect letters.any(it => it.contains("with the {item.name()}")) != before.is_yours(item.id)
  }

  for court in Court.all {
    (was, now) = (before.relation(court), after.relation(court))
    about_it = letters.filter(it => it.contains(words.country(court)))
    expect about_it.is_empty() == (now == was)
    expect about_it.any(it => it.contains("on the quay")) == (now.has_treaty and not was.has_treaty)
  }
}

// These end early with answers due before and after sailing, early with none, and on the quay.
test "the ending accounts for whatever of the fortune you don't hold" {
  set_time_limit(120s)
  diary = players.whole_game(each(30, 239, 467, 235), :lavish)
  game = diary.replay()
  tab = open_game(moves: diary.moves, seed: diary.seed)

  missing = game.fortune() - game.purse - game.cupboard().sum(item => item.worth())
  expect tab.count(css(".awaited")) == if missing > 0 { 1 } else { 0 }
  if missing > 0 {
    expect tab.has_text(css(".awaited"), " {missing.with_commas()} ")
  }

  expect tab.is_visible("The last post") == (diary.moves.last() == Move.end_month)
}

test "the ending says how each celebration went" {
  tab = open_game(moves: players.whole_game(3, :festive).moves, seed: 3)
  expect tab.texts(css(".celebrations p"))[1..3] == [
    "Aurelle’s wedding, November 1784. Your Jade Teapot pleased all three, but wasn’t the toast.",
    "Tulpen’s jubilee, March 1785. Your Porcelain Saber made you the toast of the evening.",
  ]

  caught = opening(4) + [:attend(visits.jade_goblet)] + List.filled(20, Move.end_month)
  expect open_game(moves: caught).texts(css(".celebrations p")) == [
    "Dunmarrow’s christening, July 1784. Your Jade Goblet offended Tulpen and Borovia.",
    "Tulpen’s wedding, November 1784. You stayed away.",
    "Zaffara’s jubilee, March 1785. You stayed away.",
    "Hochstolz’s christening, July 1785. You stayed away.",
    "Borovia’s wedding, November 1785. You stayed away.",
  ]
}

// These end with an eighth treaty in month 20, and in month 21.
test "an early ending lists only the celebrations that were held" {
  (seed, held) = each((u32(184), 4), (u32(102), 5))
  tab = open_game(moves: players.whole_game(seed, :lavish).moves, seed: seed)
  expect tab.count(css(".celebrations li")) == held
}
