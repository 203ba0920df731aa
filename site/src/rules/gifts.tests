import ./game { Overture }
import ./scenes { gold_saber, jade_clock, scene }

test "a present earns credit by the court's taste, and is to be answered after its delay" {
  var game = scene([(jade_clock, :you, 60), (gold_saber, :you, 60)])
  expect give(edit game, jade_clock, :kinsai)
    == Reception { court: :kinsai, mood: :pleased, credit: 16 }
  expect game.relation(:kinsai).exchange
    == :they_owe(Debt { treasure: jade_clock, worth: 60, esteem: 120, due: 5 })
  expect give(edit game, gold_saber, :kinsai) fails Refusal.still_answering
  expect give(edit game, jade_clock, :tulpen) fails Refusal.not_yours
}

test "a court that saw a present keeps it, owes nothing, and takes back credit" {
  var game = scene([(jade_clock, :you, 60)])
  game.relation(:kinsai).credit = 80
  game.treasures.show(jade_clock, :kinsai)

  expect give(edit game, jade_clock, :kinsai)
    == Reception { court: :kinsai, mood: :offended, credit: -70 }
  expect game.relation(:kinsai).credit == 10 and game.relation(:kinsai).exchange == :settled
  expect game.treasure(jade_clock).holder() == :court(:kinsai) and game.offenses == 1
}

test "your answer has to be finer in the court's eyes, and a tie won't do" {
  var game = scene([(jade_clock, :you, 60), (gold_saber, :you, 100)])
  game.relation(:kinsai).exchange = :you_owe(Overture { treasure: 0, worth: 100, due: 4 })

  expect give(edit game, gold_saber, :kinsai) fails Refusal.not_finer
  expect give(edit game, jade_clock, :kinsai)
    == Reception { court: :kinsai, mood: :satisfied, credit: 32 }
  expect game.relation(:kinsai).exchange == :settled
}

test "an answer that offends leaves you still owing" {
  var game = scene([(jade_clock, :court(:kinsai), 60)])
  game.treasures.hand_over(jade_clock, game.treasure(jade_clock).holder(), :you, 1)
  game.relation(:kinsai).exchange = :you_owe(Overture { treasure: 0, worth: 60, due: 4 })

  expect give(edit game, jade_clock, :kinsai).mood == :offended
  expect game.relation(:kinsai).exchange is :you_owe(_)
}
