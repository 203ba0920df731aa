import test_tabs { css }
import ../rules/players
import ../rules/moves { Diary }
import ../visits { moves_until, open_game }

with test_tabs

test "the deepest bow offers a treaty, which costs credit and then pays each month" {
  before = moves_until(move => move is :sign(_))
  :sign(court) = players.whole_game(1, :lavish).moves[before.size] else panic("it signs next")
  price = court.pride.treaty_price
  credit = Diary(1, before).replay().relation(court).credit

  tab = open_game(moves: before)
  expect tab.texts(css("#at-{court.name} small")) == ["Ready to sign!"]
  expect tab.count(css(".pennant")) == 0
  tab.click(words.country(court))
  expect tab.is_visible("The deepest of bows")
  tab.click("Sign the treaty for {price} credit")
  expect tab.texts(css(".standing > *"))
    == ["Your credit: {credit - price}", "Your treaty pays {court.income} crowns a month"]

  tab.click("Close")
  expect tab.texts(css("#treaties")) == ["1 of 5"] and tab.count(css(".pennant")) == 1
  expect tab.count(css("#at-{court.name} .bunting")) == 1
  tab.click("Next month")
  expect tab.is_visible("Your treaties pay {court.income} crowns.")
}
