import test_tabs { css }
import ../rules/treasure { TreasureId, id_of, name_of }
import ../visits { moves_until, open_game }

with test_tabs

// What the page forecast just before the automatic player gave this present.
fn forecast(id: TreasureId, court: Court) -> Text {
  tab = open_game(moves: moves_until(move => move == :give(id, court)))
  tab.click(name_of(id))
  tab.click(words.country(court))
  tab.texts(css(".forecast")).join("")
}

test "you're told when a court has nothing finer, even if its answer would meet you on the quay" {
  expect forecast(id_of(:gold, :teapot), :zaffara).starts_with(
    "+44 credit. They have nothing finer to send. Unless they find something by March,"
  )
}

test "you're told when an answer would come too late" {
  expect forecast(id_of(:amethyst, :vase), :dunmarrow)
    == "+42 credit. You will have sailed home before they answer."
}
