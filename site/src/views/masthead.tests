import test_tabs { css, wait }
import ../visits { open_game, opening }

with test_tabs

test "the month turns once for a double click, and the figures follow" {
  set_time_limit(120s)
  tab = open_game(moves: opening(0))
  expect tab.texts(css("header dd")) == ["0", "64", "0 of 5"]
  expect tab.is_visible("Nothing here but dust.")

  tab.double_click("Next month")
  expect tab.texts(css("#date")) == ["April 1784"] and tab.texts(css("#fortune")) == ["85"]
  expect tab.texts(css("#cupboard .ticket")) == ["Jade Goblet 41"]
}

test "you're warned before an unanswered present costs you credit" {
  tab = open_game(moves: opening(5))
  expect tab.texts(css("#at-dunmarrow small")) == ["Beat 32 by August", "♥ copper, teapots"]
  tab.click("Next month")
  expect tab.is_visible("You haven’t answered Dunmarrow, which will cost 14 credit.")
  tab.click("Not yet")
  expect tab.texts(css("#date")) == ["August 1784"]

  tab.click("Next month")
  tab.click("Let it end")
  expect tab.is_visible("You never answered Dunmarrow for the Gold Fan. −14 credit.")
  wait(1s)
  tab.click("Dunmarrow")
  expect tab.is_visible("Nose in the air") and tab.is_visible("Your credit: -14")
}
