// Helpers for the page tests.
import json
import test_tabs { BrowserTab, open_tab }
import ./rules/moves { Diary, Move }

// Opens the page on a saved game.
pub fn open_game(moves: List<Move> = [], seed: u32 = 1) -> BrowserTab {
  tab = open_tab("/")
  tab.store(:local, "diary", json.encode(Diary { seed, moves }))
  tab.reload()
  tab
}
