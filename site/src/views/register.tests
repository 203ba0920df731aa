import test_tabs { css }
import ../visits { open_game, opening, table_rows }

with test_tabs

test "the register lists what came and went, and keeps the courts' secrets" {
  set_time_limit(120s)
  tab = open_game(moves: opening(1))
  tab.click("Gift register")
  expect table_rows(tab) == [
    "Jade Goblet, April 1784, Tulpen, Still yours",
    "Porcelain Vase, March 1784, The Minister, Hochstolz",
    "Copper Vase, March 1784, The Minister, Tulpen",
    "Lacquer Vase, March 1784, The Minister, Serenza",
  ]

  tab.click("Copper Vase")
  expect tab.texts(css(".history b")) == ["Your embassy", "Tulpen", "An unknown court"]
}
