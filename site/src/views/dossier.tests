import test_tabs { css }
import ../visits { open_game, opening }

with test_tabs

test "tracing fills in a history, and the square then shows who remembers" {
  tab = open_game(moves: opening(2))
  tab.click("Jade Goblet")
  expect tab.texts(css(".portrait p"))
    == ["Worth 41 crowns", "It’s chipped. Repaired, it would be worth 55."]
  expect tab.texts(css(".history b, .history p"))
    == ["An unknown court", "Tulpen", "Shown to 1 unknown guest", "Your embassy"]
  expect tab.count(css(".verdict.is-unsure")) == 6

  tab.click("Have it traced")
  expect tab.texts(css(".history b, .history p"))
    == ["Hochstolz", "Tulpen", "Shown to Borovia", "Your embassy"]
  expect tab.texts(css(".history small")) == ["before you came", "before you came", "April 1784"]
  expect tab.texts(css(".verdict")) == [
    "new to them values it at 41", "has seen it", "new to them values it at 41",
    "new to them ♥ values it at 61", "new to them values it at 24", "owned it",
    "new to them values it at 41",
  ]

  tab.click("Porcelain Fan")
  expect tab.is_disabled("Secretary busy until next month")
  tab.click("Next month")
  tab.click("Porcelain Fan")
  expect not tab.is_disabled("Have it traced")
}
