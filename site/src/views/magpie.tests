import test_tabs { css, wait }
import ../rules/deal { copper_vase, porcelain_vase, your_vases }
import ../rules/moves { Move }
import ../visits { click_each, open_game }

with test_tabs

test "the dealer sells what you can afford" {
  tab = open_game(moves: [:sell(porcelain_vase), :sell(copper_vase)])
  tab.click("Magpie’s shop")
  expect tab.texts(css("dialog .ticket b")) == ["16", "18", "20", "22", "24", "30", "50"]
  tab.click("Amethyst Saber")
  expect tab.is_disabled("Buy for 30")

  tab.click("Silver Clock")
  tab.click("Buy for 16")
  expect tab.is_visible("The Silver Clock is in your cupboard.")
    and tab.count(css("dialog .piece")) == 6
  tab.click("Close")
  expect tab.texts(css("#purse")) == ["10"]
  expect tab.texts(css("#cupboard .ticket")) == ["Lacquer Vase 20", "Silver Clock 16"]
}

test "the window dwindles to five, and fills up again after you buy" {
  set_time_limit(120s)
  tab = open_game(moves: your_vases.map(id => Move.sell(id)))
  for size in [7, 6, 5] {
    click_each(tab, ["Next month", "Magpie’s shop"])
    expect tab.count(css("dialog .piece")) == size
    tab.click("Close")
    wait(1s)
  }

  click_each(tab, ["Magpie’s shop", "Silver Clock", "Buy for 16", "Silver Saber", "Buy for 18"])
  expect tab.is_visible("Silver Vase")
  click_each(tab, ["Close", "Next month"])
  expect tab.texts(css("#date")) == ["July 1784"]
  expect tab.texts(css("aside > .rumors li")).count(it => it.ends_with("for Magpie’s shop.")) == 3

  tab.click("Magpie’s shop")
  expect tab.count(css("dialog .piece")) == 5 and not tab.is_visible("Silver Vase")
  expect tab.is_visible("Copper Vase") and tab.is_visible("Lacquer Vase")
  expect tab.count(css("dialog .piece:not([aria-label='Lacquer Vase']) .crack")) == 3
}
