import ./courts { Holder }
import ./game { Debt }
import ./months
import ./moves { Diary, Move }
import ./news { News }
import ./players
import ./scenes { scene }
import ./shop
import ./treasure { id_of }

fn sales(game: Game) -> List<News> {
  game.latest_news().filter(it => it is :parcel(:dealer, _, _))
}

test "the dealer passes over a clock that every court knows, and keeps it on sale to you" {
  clock = id_of(:silver, :clock)
  var game = Diary(4, List.filled(16, Move.end_month)).replay()
  in_july = game.treasures.held_by(:dealer)
  expect in_july.map(item => item.worth()).sorted() == [12, 15, 16, 17, 63]
  expect Court.all.all(court => game.treasure(clock).history.is_remembered_by(court))

  months.advance(edit game)
  expect sales(game).size == 1
  sold = in_july.filter(item => game.treasure(item.id) != item)
  expect sold.map(item => item.worth()) == [17]

  game.purse = 63
  shop.buy(edit game, clock)
  expect game.purse == 0
}

test "the dealer sells nothing if every court knows all that she has" {
  var game = scene([])
  for id in 0..treasure.treasure_count {
    for court in Court.all { game.treasures.show(id, court) }
  }

  months.advance(edit game)
  expect game.treasures.held_by(:dealer).size == 64 and sales(game) == []
}

test "the gossip has one sale a month, unless every court knows all that she has" (seed: u32) {
  set_time_limit(120s)
  var game = Game(seed)
  for move in players.erratic_game(seed).moves {
    window = game.treasures.held_by(:dealer)
    can_sell = window.any(item => Court.all.any(court => not item.history.is_remembered_by(court)))
    moves.play(edit game, move)
    if move == :end_month {
      expect sales(game).size == if can_sell and not game.is_over() { 1 } else { 0 }
    }
  }
}

test "after her sale the dealer takes in cracked treasures until she has five" (seed: u32) {
  set_time_limit(120s)
  var game = Game(seed)
  for move in players.erratic_game(seed).moves {
    before = game.treasures.held_by(:dealer).size
    moves.play(edit game, move)
    if move != :end_month or game.is_over() { continue }

    (kept, window) = (before - sales(game).size, game.treasures.held_by(:dealer))
    newcomers = window.filter(item => item.history.latest().since == game.month)
    expect window.size == max(kept, 5) or (window.size < 5 and had_nothing_to_spare(game))
    expect newcomers.size == window.size - kept
    expect newcomers.all(item => item.condition == :cracked)
    expect game.latest_news().count(it => it is :parcel(_, :dealer, _)) == newcomers.size
  }
}

// A celebration's guests bring their presents after she has shut up shop.
fn had_nothing_to_spare(game: Game) -> Bool {
  Court.all.all(court => {
    brought = game.latest_news().count(it => it is :brought(_, host, _, _, _) and host == court)
    game.relation(court).exchange is :they_owe(_)
      or game.treasures.held_by(:court(court)).size - brought <= 4
  })
}

test "the dealer makes do with fewer once the courts have nothing to spare" {
  // Tulpen has six treasures and Kinsai nine, but Kinsai owes you an answer. You have the rest.
  var game = scene(List.filled_by(treasure.treasure_count, id => {
    (id, if id < 6 { Holder.court(:tulpen) } else if id < 15 { :court(:kinsai) } else { :you }, 50)
  }))

  game.relation(:kinsai).exchange = :they_owe(Debt { treasure: 6, worth: 50, esteem: 50, due: 5 })
  var rng = random.new(1)
  restock_the_window(edit game, edit rng)
  expect [Holder.dealer, :court(:tulpen), :court(:kinsai)].map(
    it => game.treasures.held_by(it).size
  ) == [2, 4, 9]
}
