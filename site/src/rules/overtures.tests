import ./courts { Holder }
import ./deal { your_vases }
import ./months { advance }
import ./scenes { scene }
import ./treasure { treasure_count }

test "an empty cupboard and purse bring a present" (seed: u32) {
  var game = Game(seed)
  for vase in your_vases { shop.sell(edit game, vase) }
  game.purse = 0
  advance(edit game)
  expect game.cupboard().size == 1
  expect game.relations.count(it => it.exchange is :you_owe(debt) and debt.due == 5) == 1
}

test "being stuck brings a present in any month but the last three" (seed: u32) {
  var game = Game(seed)
  for vase in your_vases { shop.sell(edit game, vase) }
  game.purse = 0
  for month in 20..=24 {
    var later = Game { ..game, month: month - 1 }
    advance(edit later)
    expect later.cupboard().size == if month <= 21 { 1 } else { 0 }
  }
}

test "selling the three vases brings no present, since that pays for a treasure" {
  var game = Game(1)
  for vase in your_vases { shop.sell(edit game, vase) }
  expect game.purse == 38
  advance(edit game)
  expect game.cupboard().map(item => item.name()) == []
}

// It's month 5. The dealer has one treasure at this price, or none, and the courts have the rest.
fn empty_handed(purse: Int, price: Size?) -> Game {
  placed: List<(TreasureId, Holder, Size)> = List.filled_by(treasure_count, id => {
    if id == 0 and price is some(worth) { return (id, :dealer, worth) }
    (id, :court(Court.all[id % 8]), 50)
  })

  Game { ..scene(placed), month: 5, purse }
}

fn presents_on_100_seeds(game: Game) -> Int {
  var presents = 0
  for seed in 0..100 {
    var later = Game { ..game, seed }
    advance(edit later)
    presents += later.latest_news().count(news => news is :overture(_, _, _))
  }

  presents
}

test "a present is certain only if your purse, with the month's income, can buy nothing" {
  var with_a_treasure = empty_handed(16, 16)
  shop.buy(edit with_a_treasure, 0)
  ordinary = presents_on_100_seeds(with_a_treasure)
  expect 20 < ordinary < 50

  expect presents_on_100_seeds(empty_handed(15, 16)) == 100
  expect presents_on_100_seeds(empty_handed(500, none)) == 100
  expect presents_on_100_seeds(empty_handed(16, 16)) == ordinary

  var with_a_treaty = empty_handed(6, 16)
  with_a_treaty.relation(:tulpen).has_treaty = true
  expect presents_on_100_seeds(with_a_treaty) == ordinary
}

type SmallSum = Int where 1 <= it <= 40
type Month = Int where 1 <= it <= last_month

test "an empty cupboard gains you nothing unless you're stuck" (
  seed: u32,
  month: Month,
  purse: SmallSum,
  price: SmallSum,
  has_treaty: Bool,
) {
  var without = Game { ..empty_handed(purse, price), seed, month }
  without.relation(:tulpen).has_treaty = has_treaty
  var with_one = copy without
  with_one.treasures.hand_over(1, with_one.treasure(1).holder(), :you, month)
  advance(edit without)
  advance(edit with_one)

  is_too_poor = purse + (if has_treaty { 10 } else { 0 }) < price
  by_chance = with_one.cupboard().size - 1
  expect without.cupboard().size == if is_too_poor and without.month <= 21 { 1 } else { by_chance }
}
