// Helpers for the page tests.
import json
import test_tabs { BrowserTab, open_tab }
import ./rules/players
import ./rules/moves { Diary, Move }

// Opens the page on a saved game.
pub fn open_game(moves: List<Move> = [], seed: u32 = 1) -> BrowserTab {
  tab = open_tab("/")
  tab.store(:local, "diary", json.encode(Diary { seed, moves }))
  tab.reload()
  tab
}

// The vases go to courts that love them. With seed 1, this is what follows.
// - April: Tulpen sends the Jade Goblet (55, chipped), which it had from Hochstolz and showed to
//   Borovia.
// - May: Serenza sends the Porcelain Fan (47), which Kinsai has seen. Dunmarrow sends the Gold Fan
//   (32) unasked.
// - June: Hochstolz sends the Amethyst Songbird (100, cracked), which it bought in April.
pub fn opening(months: Size) -> List<Move> {
  vases: List<Move> = [:give(0, :hochstolz), :give(1, :tulpen), :give(2, :serenza)]
  vases + List.filled(months, Move.end_month)
}

// The moves of a well played game, up to the first one that matches.
pub fn moves_until(is_next: fn(Move) -> Bool) -> List<Move> {
  played = players.whole_game(1, :lavish).moves
  played[..played.find_where(is_next) else panic("the player never made such a move")]
}
