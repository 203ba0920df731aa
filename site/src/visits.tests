// Helpers for the page tests.
import json
import test_tabs { BoundingBox, BrowserTab, css, open_tab }
import ./rules/courts { Court }
import ./rules/deal { copper_vase, lacquer_vase, porcelain_vase }
import ./rules/players
import ./rules/moves { Diary, Move }
import ./rules/treasure { id_of }
import ./words

pub const jade_goblet = id_of(:jade, :goblet)
pub const amethyst_songbird = id_of(:amethyst, :songbird)

// For what should hold on any deal. The last is the largest that a new game can draw.
pub const sample_seeds: List<u32> = [0, 1, 77, 999_999_999]

pub const unreadable = "Your saved game couldn’t be read, so this is a new one."
pub const rules_changed = "The rules have changed since your game was saved, so this is a new one."

// Opens the page on a saved game.
pub fn open_game(moves: List<Move> = [], seed: u32 = 1) -> BrowserTab {
  tab = open_tab("/")
  tab.store(:local, "diary", json.encode(Diary(seed, moves)))
  tab.reload()
  tab
}

pub fn open_before_last_move(diary: Diary) -> BrowserTab {
  open_game(moves: without_last_move(diary).moves, seed: diary.seed)
}

pub fn without_last_move(diary: Diary) -> Diary {
  Diary(diary.seed, diary.moves[..diary.moves.size - 1])
}

// Opens a game that ends with an eighth treaty, just before that, and says who is about to sign.
pub fn open_before_eighth_treaty(diary: Diary) -> (BrowserTab, Court) {
  some(:sign(court)) = diary.moves.last() else panic("this game ends with a treaty")
  (open_before_last_move(diary), court)
}

pub fn click_each(tab: BrowserTab, controls: [Text]) {
  for control in controls { tab.click(control) }
}

// Calls on a court and signs its treaty, and stays in the room.
pub fn sign_with(tab: BrowserTab, court: Court) {
  click_each(tab, [words.country(court), "Sign the treaty for {court.pride.treaty_price} credit"])
}

// The rows of the open room's table, which has four columns, with commas between their cells.
pub fn table_rows(tab: BrowserTab) -> List<Text> {
  tab.texts(css("dialog td")).filter(cell => cell != "").chunks(4).map(row => row.join(", "))
}

// The vases go to courts that love them. With seed 1, this is what follows.
// - April: Tulpen sends the Jade Goblet (55, chipped), which it had from Hochstolz and showed to
//   Borovia.
// - May: Serenza sends the Porcelain Fan (47), which Kinsai has seen. Dunmarrow sends the Gold Fan
//   (32) unasked.
// - June: Hochstolz sends the Amethyst Songbird (100, cracked), which it bought in April.
pub fn opening(months: Size) -> List<Move> {
  vases: List<Move> = [
    :give(porcelain_vase, :hochstolz),
    :give(copper_vase, :tulpen),
    :give(lacquer_vase, :serenza),
  ]
  vases + List.filled(months, Move.end_month)
}

// The moves of a well played game, up to the first one that matches.
pub fn moves_until(is_next: fn(Move) -> Bool, seed: u32 = 1) -> List<Move> {
  played = players.whole_game(seed, :lavish).moves
  played[..played.find_where(is_next) else panic("the player never made such a move")]
}

pub fn lies_within(inner: BoundingBox, outer: BoundingBox) -> Bool {
  inner.x >= outer.x
    and inner.y >= outer.y
    and inner.x + inner.width <= outer.x + outer.width
    and inner.y + inner.height <= outer.y + outer.height
}

// Whether all of it is on a screen of this size.
pub fn is_on_screen(tab: BrowserTab, target: Str, width: Int, height: Int) -> Bool {
  screen = BoundingBox { x: 0.0, y: 0.0, width: F64(width), height: F64(height) }
  boxes = tab.bounding_boxes(target)
  not boxes.is_empty() and boxes.all(box => lies_within(box, screen))
}
