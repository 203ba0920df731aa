import ./scenes { gold_saber, jade_clock, scene }

test "one treasure is sold to buy, mend and engrave another" {
  var game = scene([(gold_saber, :you, 200), (jade_clock, :dealer, 100)])
  game.treasures.set_condition(jade_clock, :cracked)

  sell(edit game, gold_saber)
  expect game.purse == 120 and game.treasure(gold_saber).holder() == :dealer
  buy(edit game, jade_clock)
  expect game.purse == 70 and game.is_yours(jade_clock)
  repair(edit game, jade_clock)
  expect game.purse == 53 and game.treasure(jade_clock).worth() == 100
  engrave(edit game, jade_clock, :kinsai)
  expect game.purse == 38 and game.treasure(jade_clock).esteem(:kinsai) == 240

  expect sell(edit game, gold_saber) fails Refusal.not_yours
  expect buy(edit game, jade_clock) fails Refusal.not_for_sale
  expect buy(edit game, gold_saber) fails Refusal.too_poor
  expect repair(edit game, jade_clock) fails Refusal.already_done
  expect engrave(edit game, jade_clock, :kinsai) fails Refusal.already_done
  expect game.purse == 38
}

test "your last crown can be spent" {
  var game = scene([(jade_clock, :dealer, 100)])
  game.purse = 100
  buy(edit game, jade_clock)
  expect game.purse == 0
}
