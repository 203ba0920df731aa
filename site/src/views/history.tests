import test_tabs { BrowserTab, css }
import ../rules/players
import ../visits { click_each, jade_goblet, lies_within, open_before_last_move, open_game, opening }

with test_tabs

test "a gap's date matches the gossip, and a purchase is dated too" {
  tab = open_game(moves: opening(3) + [:sell(jade_goblet)])
  expect tab.texts(css("#date")) == ["June 1784"]
  expect tab.is_visible("A crate marked “fragile” left Hochstolz for Aurelle.")
  tab.click("Magpie’s shop")
  tab.click("Porcelain Vase")
  in_the_window: List<Text> = [
    "Your embassy", "before you came",
    "Hochstolz", "March 1784",
    "An unknown court", "June 1784",
    "Magpie’s shop", "June 1784",
  ]
  expect tab.texts(css(".history b, .history small")) == in_the_window

  tab.click("Buy for 12")
  tab.click("Close")
  tab.click("Porcelain Vase")
  expect tab.texts(css(".history b, .history small"))
    == in_the_window + ["Your embassy", "June 1784"]
}

test "no screen lets on that Kinsai is the unknown guest who saw the fan" {
  tab = open_game(moves: opening(3))
  tab.click("Porcelain Fan")
  expect tab.texts(css("#verdict-kinsai.is-unsure > *")) == ["may know it", "values it at 47"]

  tab.click("Your embassy")
  expect tab.texts(css("#prospect-kinsai > *")) == ["Kinsai, +3 credit", "20 crowns · may know it"]
  tab.click("Close")

  tab.click("Kinsai")
  expect tab.texts(css(".forecast b")) == ["+8 credit."]
  expect tab.texts(css("dialog button.primary")) == ["Risk it"]
  expect tab.is_visible("Engrave their arms for 8")
  expect tab.texts(css("dialog .history p")) == ["Shown to 1 unknown guest"]
}

test "a gamble that comes off fills no gaps" {
  tab = open_game(moves: opening(3))
  tab.click("Porcelain Fan")
  tab.click("Aurelle")
  tab.click("Risk it")
  expect tab.count(css(".outcome.good")) == 1
  expect tab.texts(css(".history p")) == ["Shown to 1 unknown guest"]
}

// Aurelle gave the goblet to Kinsai in July, with Serenza looking on, and you weren't there.
test "a guest's present comes to you with its three courts named, and its other gaps left" {
  tab = open_game(moves: players.whole_game(2, :careful).moves[..28], seed: 2)
  tab.click("Porcelain Goblet")
  expect tab.texts(css(".history b, .history p")) == [
    "An unknown court",
    "Aurelle",
    "Shown to 1 unknown guest",
    "Shown to Serenza",
    "Kinsai",
    "Your embassy",
  ]
  expect tab.texts(css("#verdict-aurelle, #verdict-kinsai, #verdict-serenza"))
    == ["owned it", "owned it", "has seen it"]
  expect tab.count(css(".verdict:not(.is-unsure)")) == 3
    and tab.count(css(".verdict.is-unsure")) > 0
}

// Each holder, and under it the gossip that's quoted.
fn holders_and_lines(tab: BrowserTab) -> List<Text> {
  tab.texts(css(".history b, .history blockquote"))
}

const jade_dinner = "May 1784: Hochstolz showed something jade to Zaffara and Serenza."

test "a dinner is quoted under its unknown guests, and it's still only gossip" {
  tab = open_game(moves: opening(3), seed: 4)
  tab.click("Jade Fan")
  expect tab.texts(css(".history b, .history p, .history blockquote")) == [
    "An unknown court",
    "An unknown court",
    "Hochstolz",
    "Shown to 3 unknown guests",
    jade_dinner,
    "Your embassy",
  ]
  expect tab.texts(css("#verdict-zaffara > :first-child, #verdict-serenza > :first-child"))
    == ["may know it", "may know it"]
  expect tab.count(css("[aria-label='Jade Fan'] .doubt")) == 1

  tab.click("Zaffara")
  expect tab.texts(css("dialog .history blockquote")) == [jade_dinner]
  expect tab.texts(css("dialog button.primary")) == ["Risk it"]
}

test "tracing takes the lines away, and reading them hasn't used up the inquiry" {
  tab = open_game(moves: opening(3), seed: 4)
  tab.click("Jade Fan")
  expect tab.texts(css(".history blockquote")) == [jade_dinner]
  tab.click("Have it traced")
  expect tab.is_visible("Shown to Aurelle, Zaffara and Serenza")
  expect tab.count(css(".history blockquote")) == 0
}

test "the register quotes a parcel, and not the dinner for something else of copper" {
  set_time_limit(120s)
  tab = open_game(moves: opening(3))
  expect tab.is_visible("Zaffara showed something copper to Aurelle and Kinsai.")
  tab.click("Gift register")
  tab.click("Copper Vase")
  expect holders_and_lines(tab) == [
    "Your embassy",
    "Tulpen",
    "An unknown court",
    "April 1784: A crate marked “fragile” left Tulpen for Zaffara.",
  ]
}

test "the shop quotes the parcels to and from an unknown court" {
  tab = open_game(moves: opening(3))
  tab.click("Magpie’s shop")
  tab.click("Porcelain Vase")
  expect holders_and_lines(tab) == [
    "Your embassy",
    "Hochstolz",
    "April 1784: Hochstolz showed something porcelain to Borovia and Tulpen.",
    "An unknown court",
    "June 1784: A crate marked “fragile” left Hochstolz for Aurelle.",
    "Magpie’s shop",
    "June 1784: A crate marked “fragile” left Aurelle for Magpie’s shop.",
  ]
}

test "two crates that left Tulpen in one month are both quoted, since either may be the vase" {
  set_time_limit(120s)
  tab = open_game(moves: opening(1), seed: 4)
  click_each(tab, ["Gift register", "Copper Vase"])
  expect holders_and_lines(tab) == [
    "Your embassy",
    "Tulpen",
    "An unknown court",
    "April 1784: A crate marked “fragile” left Tulpen for Borovia.",
    "April 1784: A crate marked “fragile” left Tulpen for Dunmarrow.",
  ]
}

test "each dinner that fits is quoted, but not a parcel between two other houses" {
  tab = open_game(moves: opening(4), seed: 20)
  expect tab.is_visible("A parcel with a spout left Tulpen for Serenza.")
  click_each(tab, ["Magpie’s shop", "Gold Teapot"])
  expect tab.texts(css(".history b, .history p, .history blockquote")) == [
    "An unknown court",
    "Shown to 2 unknown guests",
    "May 1784: Dunmarrow showed something gold to Zaffara and Serenza.",
    "July 1784: Dunmarrow showed something gold to Serenza and Borovia.",
    "Magpie’s shop",
    "July 1784: A parcel with a spout left Dunmarrow for Magpie’s shop.",
  ]
}

test "a parcel that fits is quoted even if another entry's line rules it out" {
  tab = open_game(moves: opening(2), seed: 9)
  click_each(tab, ["Magpie’s shop", "Jade Saber"])
  expect holders_and_lines(tab) == [
    "An unknown court",
    "An unknown court",
    "April 1784: A long, sharp parcel left Borovia for Zaffara.",
    "April 1784: A long, sharp parcel left Aurelle for Dunmarrow.",
    "April 1784: A long, sharp parcel left Dunmarrow for Kinsai.",
    "Magpie’s shop",
    "May 1784: A long, sharp parcel left Zaffara for Magpie’s shop.",
  ]
}

test "How to play warns that a line may be about another treasure" {
  tab = open_game()
  tab.click("How to play")
  expect tab.has_text(css("dialog"), "a line may be about another treasure")
}

test "nothing is quoted from before you came, or for a parcel whose ends are both named" {
  tab = open_game(moves: opening(3))
  tab.click("Older gossip")
  expect tab.is_visible("A chirping parcel left Magpie’s shop for Hochstolz.")
  tab.click("Amethyst Songbird")
  expect holders_and_lines(tab)
    == ["An unknown court", "An unknown court", "Magpie’s shop", "Hochstolz", "Your embassy"]
}

test "a treasure that's back in the shop has each parcel under its own entry, even on a reload" {
  tab = open_game(moves: opening(5))
  for _ in 0..2 {
    tab.click("Magpie’s shop")
    tab.click("Amethyst Saber")
    expect holders_and_lines(tab) == [
      "An unknown court",
      "An unknown court",
      "Magpie’s shop",
      "An unknown court",
      "May 1784: A long, sharp parcel left Magpie’s shop for Serenza.",
      "Magpie’s shop",
      "August 1784: A long, sharp parcel left Serenza for Magpie’s shop.",
    ]
    tab.reload()
  }
}

test "the lines follow the treasure in hand, from a longer history to a shorter and back" {
  tab = open_game(moves: opening(3), seed: 4)
  tab.click("Jade Fan")
  tab.click("Silver Vase")
  expect tab.count(css(".history li")) < 4 and not tab.is_visible(jade_dinner)
  tab.click("Jade Fan")
  expect tab.count(css(".history li")) == 4 and tab.is_visible(jade_dinner)
}

test "a guest's present at a celebration isn't gossip" {
  tab = open_game(moves: opening(5), seed: 3)
  tab.click("Gold Elephant")
  expect tab.texts(css(".history b, .history p, .history blockquote"))
    == ["Aurelle", "Shown to 1 unknown guest", "Shown to Hochstolz", "Serenza", "Your embassy"]
}

test "a long history's lines fit a phone, and go when the posting is over" {
  set_time_limit(180s)
  diary = players.whole_game(92, :lavish)
  tab = open_before_last_move(diary)
  tab.resize(360, 740)
  tab.click("Gift register")
  tab.click("Lacquer Vase")
  boxes = tab.bounding_boxes(css(".history blockquote"))
  expect boxes.size == 12 and boxes.all(box => lies_within(box, tab.bounding_box(css(".history"))))
  expect not tab.overflows_horizontally(css("dialog"))

  ending = open_game(moves: diary.moves, seed: diary.seed)
  expect ending.count(css(".history")) == 3 and ending.count(css(".history blockquote")) == 0
}
