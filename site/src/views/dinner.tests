import test_tabs { css }
import ../rules/deal { copper_vase, lacquer_vase, porcelain_vase }
import ../rules/moves { Move }
import ../visits { click_each, open_game, opening }

with test_tabs

test "a dinner earns credit and gossip, and spoils its centerpiece for the guests" {
  tab = open_game(moves: opening(3) + [:sell(visits.amethyst_songbird)])
  tab.click("Porcelain Fan")
  tab.click("Your embassy")
  expect tab.is_disabled("Choose your guests")
  expect tab.texts(css("#prospect-serenza > *")) == ["Serenza, +6 credit", "15 crowns · their gift"]

  for guest in ["Serenza", "Aurelle", "Tulpen"] { tab.click("Invite {guest}") }
  expect tab.is_disabled("Invite Kinsai") and tab.count(css("dialog .envoy")) == 3
  expect tab.is_disabled("Serve dinner for 45") and tab.is_visible("You’re 15 crowns short.")

  tab.click("Invite Aurelle")
  tab.click("Serve dinner for 25")
  expect tab.has_text(css("dialog .note"), "Credit: Serenza +6, Tulpen +3.")
  expect tab.texts(css("dialog .history p")) == ["Shown to Kinsai", "Shown to Serenza and Tulpen"]

  tab.click("See them out")
  expect tab.texts(css("#purse")) == ["5"] and tab.texts(css("#at-serenza .credit")) == ["13/90"]
  expect tab.texts(css("#verdict-tulpen")) == ["has seen it"]
  tab.click("Your embassy")
  expect tab.is_visible("Your cook can manage only one dinner a month.")
}

test "a dinner that's abandoned costs nothing, and its guest list is forgotten" {
  tab = open_game(moves: [:sell(porcelain_vase)])
  tab.click("Copper Vase")
  tab.click("Your embassy")
  tab.click("Invite Tulpen")
  tab.click("Close")
  expect tab.texts(css("#purse")) == ["14"] and tab.count(css(".verdict.is-safe")) == 8
  tab.click("Your embassy")
  expect not tab.is_checked("Invite Tulpen")
}

test "a guest who is shown the same centerpiece again is bored, and is in its history once" {
  sales: List<Move> = [:sell(porcelain_vase), :sell(lacquer_vase)]
  tab = open_game(moves: sales + [:dine(copper_vase, [:tulpen]), :end_month])
  click_each(tab, ["Copper Vase", "Your embassy"])
  expect tab.texts(css("#prospect-tulpen > *")) == ["Tulpen, +1 credit", "10 crowns · bored of it"]

  click_each(tab, ["Invite Tulpen", "Serve dinner for 10"])
  expect tab.texts(css("dialog .history p")) == ["Shown to Tulpen"]
  tab.click("See them out")
  expect tab.texts(css("#purse, #at-tulpen .credit")) == ["6", "3/60"]
}
