import ./deal { copper_vase }
import ./months { advance }
import ./scenes { scene }

test "an answer comes when the court's delay is up, and is finer" (seed: u32, court: Court) {
  var game = Game(seed)
  _ = gifts.give(edit game, copper_vase, court)
  for _ in 0..court.delay {
    expect game.relation(court).exchange is :they_owe(_)
    advance(edit game)
  }

  :answered(sender, yours, theirs) = game.latest_news()[0] else panic("no answer came")
  expect sender == court and yours == copper_vase
  expect game.is_yours(theirs) and game.treasure(theirs).worth() > 20
}

test "a present left unanswered costs credit only once its last month is over" {
  var game = scene([])
  game.relation(:kinsai).exchange = :you_owe(Overture { treasure: 0, worth: 80, due: 2 })
  advance(edit game)
  expect game.relation(:kinsai).credit == 0
  advance(edit game)
  expect game.relation(:kinsai).credit == -40 and game.latest_news().has(:neglected(:kinsai, 0, 40))
  advance(edit game)
  expect game.relation(:kinsai).credit == -40
}
