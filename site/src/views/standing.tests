import test_tabs { css }
import ../rules/players
import ../rules/moves { Diary }
import ../visits { click_each, moves_until, open_game, sign_with }

with test_tabs

test "the deepest bow offers a treaty, which costs credit and then pays each month" {
  before = moves_until(move => move is :sign(_))
  :sign(court) = players.whole_game(1, :lavish).moves[before.size] else panic("it signs next")
  price = court.pride.treaty_price
  credit = Diary(1, before).replay().relation(court).credit

  tab = open_game(moves: before)
  expect tab.texts(css("#at-{court.name} small")) == ["Ready to sign!"]
  expect tab.count(css(".pennant")) == 0
  tab.click(words.country(court))
  expect tab.is_visible("The deepest of bows")
  tab.click("Sign the treaty for {price} credit")
  expect tab.texts(css(".standing > *"))
    == ["Your credit: {credit - price}", "Your treaty pays {court.income} crowns a month"]

  tab.click("Close")
  expect tab.texts(css("#treaties")) == ["1 of 5"] and tab.count(css(".pennant")) == 1
  expect tab.count(css("#at-{court.name} .bunting")) == 1
  tab.click("Next month")
  expect tab.is_visible("Your treaties pay {court.income} crowns.")
}

test "a treaty outlasts an offense, but pays nothing while your credit is below zero" {
  tab = open_game(moves: moves_until(move => move is :sign(_)))
  expect tab.texts(css("#purse, #date")) == ["4", "July 1785"]
  sign_with(tab, :zaffara)
  expect tab.texts(css("dialog q, .standing b"))
    == ["It was written in the stars. Now let us have it on paper.", "Your credit: 22"]

  click_each(tab, [css("dialog [aria-label='Jade Vase']"), "Give offense"])
  expect tab.texts(css(".outcome b")) == ["−31 credit."]
  expect tab.is_visible("Your treaty pays nothing until that’s back to 0")

  click_each(tab, ["Take your leave", "Next month"])
  expect tab.texts(css("#purse, #treaties, #date")) == ["4", "1 of 5", "August 1785"]
  expect not tab.has_text(css("aside"), "Your treaties pay")
}
