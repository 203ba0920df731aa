import test_tabs { css }
import ../visits { click_each, open_game, opening, table_rows }

with test_tabs

test "the register lists what came and went, and keeps the courts' secrets" {
  set_time_limit(120s)
  tab = open_game(moves: opening(1))
  tab.click("Gift register")
  expect table_rows(tab) == [
    "Jade Goblet, April 1784, Tulpen, Still yours",
    "Porcelain Vase, March 1784, The Minister, Hochstolz",
    "Copper Vase, March 1784, The Minister, Tulpen",
    "Lacquer Vase, March 1784, The Minister, Serenza",
  ]

  tab.click("Copper Vase")
  expect tab.texts(css(".history b")) == ["Your embassy", "Tulpen", "An unknown court"]
}

test "a vase that comes back is remarked on in the post, and is in the register twice" {
  set_time_limit(120s)
  tab = open_game(moves: opening(4), seed: 9)
  expect tab.texts(css(".letters p"))[0]
    == "Kinsai sends the Copper Vase unasked, and expects something finer by the end of October. It has been yours before. You say nothing."

  tab.click("Gift register")
  expect table_rows(tab).filter(row => row.starts_with("Copper Vase")) == [
    "Copper Vase, July 1784, Kinsai, Still yours",
    "Copper Vase, March 1784, The Minister, Tulpen",
  ]
}

// It left you in perfect condition, and has since been cracked on its way to Magpie's shop.
test "the register shows a treasure's condition as it is now" {
  set_time_limit(120s)
  tab = open_game(moves: opening(3))
  click_each(tab, ["Gift register", "Porcelain Vase"])
  expect tab.texts(css(".portrait p"))
    == ["Worth 12 crowns", "It’s cracked. Repaired, it would be worth 24."]
}
