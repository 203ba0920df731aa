// Everything that you can do. A saved game is just its seed and its moves.
import json { Json }
import ./courts { Court }
import ./dinners
import ./game { Game, Refusal }
import ./gifts
import ./months
import ./secretary
import ./shop
import ./treasure { TreasureId }
import ./treaties

pub type Move =
  | give(TreasureId, Court)
  | sell(TreasureId)
  | buy(TreasureId)
  | repair(TreasureId)
  | engrave(TreasureId, Court)
  | inquire(TreasureId)
  | dine(TreasureId, List<Court>)
  | sign(Court)
  | end_month

pub data Diary { seed: u32 = 0, moves: List<Move> = [] }

pub Move is Json
pub Diary is Json

pub fn play(edit game: Game, move: Move) {
  claim if fails { identical(game, old game) }

  if game.is_over() { fail Refusal.posting_is_over }
  match move {
    :give(id, court) => _ = gifts.give(edit game, id, court)
    :sell(id) => shop.sell(edit game, id)
    :buy(id) => shop.buy(edit game, id)
    :repair(id) => shop.repair(edit game, id)
    :engrave(id, court) => shop.engrave(edit game, id, court)
    :inquire(id) => secretary.inquire(edit game, id)
    :dine(id, guests) => dinners.host(edit game, id, guests)
    :sign(court) => treaties.sign(edit game, court)
    :end_month => months.advance(edit game)
  }
}

// A diary that was edited by hand may have moves that the rules refuse, and those are passed over.
pub fn Diary.replay(self) -> Game {
  var game = Game(@seed)
  for move in @moves {
    play(edit game, move) catch Refusal(_) { continue }
  }

  game
}

// Nothing calls this. It makes the moves as the page does, to prove that they never make a profit.
pub fn selling_back_never_pays(
  edit game: Game,
  id: TreasureId,
  repairs: Bool,
  arms: Court?,
) -> Bool {
  claim if succeeds { result }

  purse_before = game.purse
  play(edit game, :buy(id))
  if repairs { play(edit game, :repair(id)) }
  if arms is some(court) { play(edit game, :engrave(id, court)) }
  play(edit game, :sell(id))
  game.purse <= purse_before
}
