import ./courts { Holder }
import ./scenes { gold_goblet, gold_saber, gold_teapot, jade_clock, scene }

const kinsai = Holder.court(:kinsai)

fn answer_to(worth: Int, esteem: Int) -> TreasureId? {
  var game =
    scene([(gold_saber, kinsai, 100), (gold_goblet, kinsai, 160), (gold_teapot, kinsai, 300)])
  answer(edit game, :kinsai, Debt { treasure: jade_clock, worth, esteem, due: 1 })
}

test "a court sends more for a present that it likes" {
  expect answer_to(50, 80) == gold_saber
  expect answer_to(50, 82) == gold_goblet
  expect answer_to(75, 150) == gold_teapot
}

test "an answer is finer even when the court disliked the present" {
  expect answer_to(100, 60) == gold_goblet
  expect answer_to(299, 180) == gold_teapot
  expect answer_to(300, 600) is none
}

test "a court that has only your own present to send is outdone, and pays in credit" {
  var game = scene([(gold_teapot, :you, 300)])
  _ = gifts.give(edit game, gold_teapot, :kinsai)
  expect game.relation(:kinsai).credit == 34

  expect answer(edit game, :kinsai, Debt { treasure: 0, worth: 60, esteem: 120, due: 1 }) is none
  expect game.relation(:kinsai).credit == 50 and game.relation(:kinsai).exchange == :settled
}
