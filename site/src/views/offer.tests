import test_tabs { css, role, wait }
import ../rules/treasure { TreasureId, id_of, name_of }
import ../visits { moves_until, open_game }

with test_tabs

// What the page forecast just before the automatic player gave this present.
fn forecast(id: TreasureId, court: Court) -> Text {
  tab = open_game(moves: moves_until(move => move == :give(id, court)))
  tab.click(name_of(id))
  tab.click(words.country(court))
  tab.texts(css(".forecast")).join("")
}

test "you're told when a court has nothing finer, even if its answer would meet you on the quay" {
  expect forecast(id_of(:porcelain, :clock), :aurelle).starts_with(
    "+56 credit. They have nothing finer to send. Unless they find something by March,"
  )
}

test "you're told when an answer would come too late" {
  expect forecast(id_of(:copper, :goblet), :dunmarrow)
    == "+83 credit. You will have sailed home before they answer."
}

test "the keyboard can find out what engraving would do, before you can afford it" {
  set_time_limit(120s)
  tab = open_game()
  tab.click("Lacquer Vase")
  tab.click("Serenza")
  tab.focus("Present it")
  for _ in 0..2 { tab.press("tab") }
  wait(1s)
  expect tab.texts(role(:tooltip)) == ["They would value it at 38"]
}
