// Helpers for the page tests.
import json
import test_tabs { BrowserTab, open_tab }
import ./rules/moves { Diary, Move }

// Opens the page on a saved game.
pub fn open_game(moves: List<Move> = [], seed: u32 = 1) -> BrowserTab {
  tab = open_tab("/")
  tab.store(:local, "diary", json.encode(Diary { seed, moves }))
  tab.reload()
  tab
}

// The vases go to courts that love them. With seed 1, this is what follows.
// - April: Tulpen sends the Copper Teapot (31, chipped). Zaffara had it first, and showed it to
//   Borovia, and then Dunmarrow had it.
// - May: Serenza sends the Jade Elephant (28, chipped). Dunmarrow sends the Gold Fan (32) unasked.
// - June: Hochstolz sends the Gold Clock (55, chipped), which Aurelle and Zaffara had owned and
//   Tulpen had seen.
pub fn opening(months: Size) -> List<Move> {
  vases: List<Move> = [:give(0, :hochstolz), :give(1, :tulpen), :give(2, :serenza)]
  vases + List.filled(months, Move.end_month)
}
