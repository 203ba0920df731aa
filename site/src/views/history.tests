import test_tabs { css }
import ../rules/players
import ../visits { jade_goblet, open_game, opening }

with test_tabs

test "a gap's date matches the gossip, and a purchase is dated too" {
  tab = open_game(moves: opening(3) + [:sell(jade_goblet)])
  expect tab.texts(css("#date")) == ["June 1784"]
  expect tab.is_visible("A crate marked “fragile” left Hochstolz for Aurelle.")
  tab.click("Magpie’s shop")
  tab.click("Porcelain Vase")
  in_the_window: List<Text> = [
    "Your embassy", "before you came",
    "Hochstolz", "March 1784",
    "An unknown court", "June 1784",
    "Magpie’s shop", "June 1784",
  ]
  expect tab.texts(css(".history b, .history small")) == in_the_window

  tab.click("Buy for 12")
  tab.click("Close")
  tab.click("Porcelain Vase")
  expect tab.texts(css(".history b, .history small"))
    == in_the_window + ["Your embassy", "June 1784"]
}

test "no screen lets on that Kinsai is the unknown guest who saw the fan" {
  tab = open_game(moves: opening(3))
  tab.click("Porcelain Fan")
  expect tab.texts(css("#verdict-kinsai.is-unsure > *")) == ["may know it", "values it at 47"]

  tab.click("Your embassy")
  expect tab.texts(css("#prospect-kinsai > *")) == ["Kinsai, +3 credit", "20 crowns · may know it"]
  tab.click("Close")

  tab.click("Kinsai")
  expect tab.texts(css(".forecast b")) == ["+8 credit."]
  expect tab.texts(css("dialog button.primary")) == ["Risk it"]
  expect tab.is_visible("Engrave their arms for 8")
  expect tab.texts(css("dialog .history p")) == ["Shown to 1 unknown guest"]
}

test "a gamble that comes off fills no gaps" {
  tab = open_game(moves: opening(3))
  tab.click("Porcelain Fan")
  tab.click("Aurelle")
  tab.click("Risk it")
  expect tab.count(css(".outcome.good")) == 1
  expect tab.texts(css(".history p")) == ["Shown to 1 unknown guest"]
}

// Aurelle gave the goblet to Kinsai in July, with Serenza looking on, and you weren't there.
test "a guest's present comes to you with its three courts named, and its other gaps left" {
  tab = open_game(moves: players.whole_game(2, :careful).moves[..28], seed: 2)
  tab.click("Porcelain Goblet")
  expect tab.texts(css(".history b, .history p")) == [
    "An unknown court",
    "Aurelle",
    "Shown to 1 unknown guest",
    "Shown to Serenza",
    "Kinsai",
    "Your embassy",
  ]
  expect tab.texts(css("#verdict-aurelle, #verdict-kinsai, #verdict-serenza"))
    == ["owned it", "owned it", "has seen it"]
  expect tab.count(css(".verdict:not(.is-unsure)")) == 3
    and tab.count(css(".verdict.is-unsure")) > 0
}
