import test_tabs { css }
import ../rules/deal { copper_vase }
import ../visits { open_game }

with test_tabs

test "selling vases pays to repair and engrave another" {
  tab = open_game(moves: [:sell(copper_vase)])
  tab.click("Porcelain Vase")
  tab.click("Sell for 14")
  tab.click("Keep it")
  expect tab.texts(css("#purse")) == ["12"]
  tab.click("Sell for 14")
  tab.click("Sell it")
  expect tab.texts(css("#purse")) == ["26"]

  tab.click("Lacquer Vase")
  tab.click("Repair for 7")
  expect tab.texts(css("#cupboard .ticket")) == ["Lacquer Vase 40"]
    and tab.count(css(".crack")) == 0
  tab.click("Serenza")
  tab.click("Engrave their arms for 8")
  expect tab.texts(css(".appraisal b")) == ["76"]
  tab.click("Close")
  expect tab.texts(css("#purse")) == ["11"] and tab.count(css("#cupboard .arms")) == 1
}

test "nothing can be bought with an empty purse" {
  tab = open_game()
  tab.click("Lacquer Vase")
  expect tab.is_disabled("Repair for 7")
  tab.click("Serenza")
  expect tab.is_disabled("Engrave their arms for 8")
}
