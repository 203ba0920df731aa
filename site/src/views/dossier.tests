import test_tabs { css }
import ../rules/deal { copper_vase }
import ../visits { open_game, opening }

with test_tabs

test "tracing fills in a history, and the square then shows who remembers" {
  tab = open_game(moves: opening(2))
  tab.click("Jade Goblet")
  expect tab.texts(css(".portrait p"))
    == ["Worth 41 crowns", "It’s chipped. Repaired, it would be worth 55."]
  expect tab.texts(css(".history b, .history p"))
    == ["An unknown court", "Tulpen", "Shown to 1 unknown guest", "Your embassy"]
  expect tab.count(css(".verdict.is-unsure")) == 6

  tab.click("Have it traced")
  expect tab.texts(css(".history b, .history p"))
    == ["Hochstolz", "Tulpen", "Shown to Borovia", "Your embassy"]
  expect tab.texts(css(".history small")) == ["before you came", "before you came", "April 1784"]
  expect tab.texts(css(".verdict")) == [
    "new to them values it at 41", "has seen it", "new to them values it at 41",
    "new to them ♥ values it at 61", "new to them values it at 24", "owned it",
    "new to them values it at 41",
  ]

  tab.click("Porcelain Fan")
  expect tab.is_disabled("Secretary busy until next month")
  tab.click("Next month")
  tab.click("Porcelain Fan")
  expect not tab.is_disabled("Have it traced")
}

test "a gamble on an untraced treasure can be found out" {
  tab = open_game(moves: opening(2))
  tab.click("Porcelain Fan")
  tab.click("Kinsai")
  expect tab.texts(css(".advice"))
    == ["Its history has gaps. If they know it, you lose the treasure and 30 credit."]
  tab.click("Risk it")
  expect tab.texts(css(".outcome"))
    == ["−30 credit. They remember the Porcelain Fan. They keep it, and send nothing back."]
  expect tab.is_visible("Shown to Kinsai") and tab.is_visible("Nose in the air")
}

test "selling vases pays to repair and engrave another" {
  tab = open_game(moves: [:sell(copper_vase)])
  tab.click("Porcelain Vase")
  tab.click("Sell for 14")
  tab.click("Keep it")
  expect tab.texts(css("#purse")) == ["12"]
  tab.click("Sell for 14")
  tab.click("Sell it")
  expect tab.texts(css("#purse")) == ["26"]

  tab.click("Lacquer Vase")
  tab.click("Repair for 7")
  expect tab.texts(css("#cupboard .ticket")) == ["Lacquer Vase 40"]
    and tab.count(css(".crack")) == 0
  tab.click("Serenza")
  tab.click("Engrave their arms for 8")
  expect tab.texts(css(".appraisal b")) == ["76"]
  tab.click("Close")
  expect tab.texts(css("#purse")) == ["11"] and tab.count(css("#cupboard .arms")) == 1
}

test "nothing can be bought with an empty purse" {
  tab = open_game()
  tab.click("Lacquer Vase")
  expect tab.is_disabled("Repair for 7")
  tab.click("Serenza")
  expect tab.is_disabled("Engrave their arms for 8")
}
