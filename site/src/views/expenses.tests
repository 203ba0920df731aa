import test_tabs { css }
import ../rules/deal { copper_vase, porcelain_vase }
import ../visits { open_game, sample_seeds }

with test_tabs

test "selling vases pays to repair and engrave another" {
  tab = open_game(moves: [:sell(copper_vase)])
  tab.click("Porcelain Vase")
  tab.click("Sell for 14")
  tab.click("Keep it")
  expect tab.texts(css("#purse")) == ["12"]
  tab.click("Sell for 14")
  tab.click("Sell it")
  expect tab.texts(css("#purse")) == ["26"]

  tab.click("Lacquer Vase")
  tab.click("Repair for 7")
  expect tab.texts(css("#cupboard .ticket")) == ["Lacquer Vase 40"]
    and tab.count(css(".crack")) == 0
  tab.click("Serenza")
  tab.click("Engrave their arms for 8")
  expect tab.texts(css(".appraisal b")) == ["76"]
  tab.click("Close")
  expect tab.texts(css("#purse")) == ["11"] and tab.count(css("#cupboard .arms")) == 1
}

test "nothing can be bought with an empty purse" {
  tab = open_game()
  tab.click("Lacquer Vase")
  expect tab.is_disabled("Repair for 7")
  tab.click("Serenza")
  expect tab.is_disabled("Engrave their arms for 8")
}

test "on any deal, a rival's arms lower a treasure's value until new ones replace them" {
  set_time_limit(120s)
  seed = each(sample_seeds)
  tab = open_game(moves: [:sell(porcelain_vase), :engrave(copper_vase, :tulpen)], seed: seed)
  tab.click("Copper Vase")
  expect tab.is_visible("It bears the arms of Tulpen.")
  tab.click("Aurelle")
  expect tab.texts(css(".appraisal")) == [
    "They value the Copper Vase at 8, since they scorn copper (−40%) and it bears a rival’s arms (−20%).",
  ]

  tab.click("Engrave their arms for 5")
  expect tab.texts(css(".purse b, .appraisal b")) == ["4", "20"]
  expect tab.is_disabled("Engraved with their arms")
  tab.click("Close")
  expect tab.texts(css("#verdict-tulpen b")) == ["26"]
}
