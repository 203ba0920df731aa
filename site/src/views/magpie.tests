import test_tabs { css }
import ../rules/deal { copper_vase, porcelain_vase }
import ../visits { open_game }

with test_tabs

test "the dealer sells what you can afford" {
  tab = open_game(moves: [:sell(porcelain_vase), :sell(copper_vase)])
  tab.click("Magpie’s shop")
  expect tab.texts(css("dialog .ticket b")) == ["16", "18", "20", "22", "24", "30", "50"]
  tab.click("Amethyst Saber")
  expect tab.is_disabled("Buy for 30")

  tab.click("Silver Clock")
  tab.click("Buy for 16")
  expect tab.is_visible("The Silver Clock is in your cupboard.")
    and tab.count(css("dialog .piece")) == 6
  tab.click("Close")
  expect tab.texts(css("#purse")) == ["10"]
  expect tab.texts(css("#cupboard .ticket")) == ["Lacquer Vase 20", "Silver Clock 16"]
}
