import ./months
import ./moves { Diary, Move }
import ./news { News }
import ./players
import ./scenes { scene }
import ./shop
import ./treasure { id_of }

fn sales(game: Game) -> List<News> {
  game.latest_news().filter(it => it is :parcel(:dealer, _, _))
}

test "the dealer passes over a clock that every court knows, and keeps it on sale to you" {
  clock = id_of(:silver, :clock)
  var game = Diary(4, List.filled(16, Move.end_month)).replay()
  in_july = game.treasures.held_by(:dealer)
  expect in_july.map(item => item.worth()).sorted() == [12, 15, 16, 17, 63]
  expect Court.all.all(court => game.treasure(clock).history.is_remembered_by(court))

  months.advance(edit game)
  expect sales(game).size == 1
  sold = in_july.filter(item => game.treasure(item.id) != item)
  expect sold.map(item => item.worth()) == [17]

  game.purse = 63
  shop.buy(edit game, clock)
  expect game.purse == 0
}

test "the dealer sells nothing if every court knows all that she has" {
  var game = scene([])
  for id in 0..treasure.treasure_count {
    for court in Court.all { game.treasures.show(id, court) }
  }

  months.advance(edit game)
  expect game.treasures.held_by(:dealer).size == 64 and sales(game) == []
}

test "the gossip has one sale a month, unless every court knows all that she has" (seed: u32) {
  set_time_limit(120s)
  var game = Game(seed)
  for move in players.erratic_game(seed).moves {
    window = game.treasures.held_by(:dealer)
    can_sell = window.any(item => Court.all.any(court => not item.history.is_remembered_by(court)))
    moves.play(edit game, move)
    if move == :end_month {
      expect sales(game).size == if can_sell and not game.is_over() { 1 } else { 0 }
    }
  }
}

test "after her sale the dealer takes in cracked treasures until she has five" (seed: u32) {
  set_time_limit(120s)
  var game = Game(seed)
  for move in players.erratic_game(seed).moves {
    before = game.treasures.held_by(:dealer).size
    moves.play(edit game, move)
    if move != :end_month or game.is_over() { continue }

    (kept, window) = (before - sales(game).size, game.treasures.held_by(:dealer))
    newcomers = window.filter(item => item.history.latest().since == game.month)
    expect window.size == max(kept, 5) and newcomers.size == window.size - kept
    expect newcomers.all(item => item.condition == :cracked)
    expect game.latest_news().count(it => it is :parcel(_, :dealer, _)) == newcomers.size
  }
}
