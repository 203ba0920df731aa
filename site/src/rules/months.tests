import ./courts { Holder }
import ./deal { copper_vase, your_vases }
import ./game { Debt, Relation }
import ./scenes { scene }
import ./shop
import ./treasure { treasure_count }

test "an answer comes when the court's delay is up, and is finer" (seed: u32, court: Court) {
  var game = Game(seed)
  _ = gifts.give(edit game, copper_vase, court)
  for _ in 0..court.delay {
    expect game.relation(court).exchange is :they_owe(_)
    advance(edit game)
  }

  :answered(sender, yours, theirs) = game.latest_news()[0] else panic("no answer came")
  expect sender == court and yours == copper_vase
  expect game.is_yours(theirs) and game.treasure(theirs).worth() > 20
}

test "a present left unanswered costs credit only once its last month is over" {
  var game = scene([])
  game.relation(:kinsai).exchange = :you_owe(Overture { treasure: 0, worth: 80, due: 2 })
  advance(edit game)
  expect game.relation(:kinsai).credit == 0
  advance(edit game)
  expect game.relation(:kinsai).credit == -40 and game.latest_news().has(:neglected(:kinsai, 0, 40))
  advance(edit game)
  expect game.relation(:kinsai).credit == -40
}

test "treaties pay each month" {
  var game = scene([])
  game.relation(:kinsai).has_treaty = true
  game.relation(:tulpen).has_treaty = true
  for _ in 0..2 { advance(edit game) }
  expect game.purse == 80
}

test "an empty cupboard and purse bring a present" (seed: u32) {
  var game = Game(seed)
  for vase in your_vases { shop.sell(edit game, vase) }
  game.purse = 0
  advance(edit game)
  expect game.cupboard().size == 1
  expect game.relations.count(it => it.exchange is :you_owe(debt) and debt.due == 5) == 1
}

test "being stuck brings a present in any month but the last three" (seed: u32) {
  var game = Game(seed)
  for vase in your_vases { shop.sell(edit game, vase) }
  game.purse = 0
  for month in 20..=24 {
    var later = Game { ..game, month: month - 1 }
    advance(edit later)
    expect later.cupboard().size == if month <= 21 { 1 } else { 0 }
  }
}

test "selling the three vases brings no present, since that pays for a treasure" {
  var game = Game(1)
  for vase in your_vases { shop.sell(edit game, vase) }
  expect game.purse == 38
  advance(edit game)
  expect game.cupboard().map(item => item.name()) == []
}

// It's month 5. The dealer has one treasure at this price, or none, and the courts have the rest.
fn empty_handed(purse: Int, price: Size?) -> Game {
  placed: List<(TreasureId, Holder, Size)> = List.filled_by(treasure_count, id => {
    if id == 0 and price is some(worth) { return (id, :dealer, worth) }
    (id, :court(Court.all[id % 8]), 50)
  })

  Game { ..scene(placed), month: 5, purse }
}

fn presents_on_100_seeds(game: Game) -> Int {
  var presents = 0
  for seed in 0..100 {
    var later = Game { ..game, seed }
    advance(edit later)
    presents += later.latest_news().count(news => news is :overture(_, _, _))
  }

  presents
}

test "a present is certain only if your purse, with the month's income, can buy nothing" {
  var with_a_treasure = empty_handed(16, 16)
  shop.buy(edit with_a_treasure, 0)
  ordinary = presents_on_100_seeds(with_a_treasure)
  expect 20 < ordinary < 50

  expect presents_on_100_seeds(empty_handed(15, 16)) == 100
  expect presents_on_100_seeds(empty_handed(500, none)) == 100
  expect presents_on_100_seeds(empty_handed(16, 16)) == ordinary

  var with_a_treaty = empty_handed(6, 16)
  with_a_treaty.relation(:tulpen).has_treaty = true
  expect presents_on_100_seeds(with_a_treaty) == ordinary
}

type SmallSum = Int where 1 <= it <= 40
type Month = Int where 1 <= it <= last_month

test "an empty cupboard gains you nothing unless you're stuck" (
  seed: u32,
  month: Month,
  purse: SmallSum,
  price: SmallSum,
  has_treaty: Bool,
) {
  var without = Game { ..empty_handed(purse, price), seed, month }
  without.relation(:tulpen).has_treaty = has_treaty
  var with_one = copy without
  with_one.treasures.hand_over(1, with_one.treasure(1).holder(), :you, month)
  advance(edit without)
  advance(edit with_one)

  is_too_poor = purse + (if has_treaty { 10 } else { 0 }) < price
  by_chance = with_one.cupboard().size - 1
  expect without.cupboard().size == if is_too_poor and without.month <= 21 { 1 } else { by_chance }
}

test "credit that comes with the last post still buys its treaty" {
  var game = scene([])
  game.month = last_month
  game.relation(:tulpen).exchange =
    :they_owe(Debt { treasure: 0, worth: 600, esteem: 600, due: 25 })
  game.relation(:kinsai).exchange = :they_owe(Debt { treasure: 1, worth: 70, esteem: 70, due: 26 })
  expect game.fortune() == 600
  advance(edit game)
  expect game.is_over() and game.relation(:tulpen).has_treaty and game.fortune() == 0
}

test "the last post names a treaty that's signed on the quay, and not an earlier one" {
  var game = Game { ..scene([]), month: last_month }
  game.relation(:kinsai) = Relation { credit: 500, has_treaty: true }
  debt = Debt { treasure: 0, worth: 100, esteem: 100, due: 25 }
  game.relation(:tulpen) = Relation { credit: 50, exchange: :they_owe(debt) }
  advance(edit game)
  expect game.latest_news() == [:outdone(:tulpen, 0, 14), :income(30), :signed_on_the_quay(:tulpen)]
}

fn owing_zaffara(credit: Int, month: Int) -> Game {
  var game = Game { ..scene([]), month, purse: 7 }
  debt = Overture { treasure: 0, worth: 25, due: month }
  game.relation(:zaffara) = Relation { credit, exchange: :you_owe(debt) }
  game
}

test "a treaty that's ready as you sail is signed, though the last post's charge stands" {
  var game = owing_zaffara(91, last_month)
  advance(edit game)
  expect game.latest_news() == [:neglected(:zaffara, 0, 23), :signed_on_the_quay(:zaffara)]
  expect game.relation(:zaffara) == Relation { credit: -22, has_treaty: true } and game.purse == 7
}

test "no treaty is signed for you if it wasn't ready, or if you aren't sailing yet" {
  (credit, month, left) = each((89, last_month, 66), (91, last_month - 1, 68))
  var game = owing_zaffara(credit, month)
  advance(edit game)
  expect game.relation(:zaffara) == Relation { credit: left }
}

type Credit = Int where -40 <= it <= 160
type Business = even | unanswered | outdone

// A present worth 80 costs 10 more than a slight if you ignore it, and pays 12 if it isn't outdone.
test "the last post settles every court's account, and a new treaty pays nothing" (
  accounts: [(Credit, Business, Bool); 8],
) {
  var game = Game { ..scene([]), month: last_month }
  for at, (credit, business, has_treaty) in accounts {
    game.relations[at] = Relation {
      credit,
      has_treaty,
      exchange: match business {
        :even => :settled
        :unanswered => :you_owe(Overture { treasure: at, worth: 80, due: last_month })
        :outdone => :they_owe(Debt { treasure: at, worth: 80, esteem: 80, due: last_month + 1 })
      },
    }
  }

  advance(edit game)
  var income = 0
  for at, (credit, business, had_treaty) in accounts {
    court = Court.all[at]
    price = court.pride.treaty_price
    after_post = match business {
      :even => credit
      :unanswered => credit - court.pride.slight - 10
      :outdone => credit + 12
    }

    is_signed = not had_treaty and (credit >= price or after_post >= price)
    left = if is_signed { after_post - price } else { after_post }
    expect game.relation(court) == Relation { credit: left, has_treaty: had_treaty or is_signed }
    expect game.latest_news().count(it => it == :signed_on_the_quay(court)) == Int(is_signed)
    if had_treaty and after_post >= 0 { income += court.income }
  }

  expect game.purse == income
}
