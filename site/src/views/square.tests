import test_tabs { css }
import ../visits { open_game, opening }

with test_tabs

test "a plate shows a court's tastes beside what you have to beat" {
  tab = open_game(moves: opening(2))
  expect tab.texts(css("#at-dunmarrow small")) == ["Beat 32 by August", "♥ copper, teapots"]
}
