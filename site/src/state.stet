// The game in progress, and what you're looking at.
import storage
import widgets/dialog
import ./rules/courts { Court }
import ./rules/gifts { Reception }
import ./rules/moves { Diary, Move }
import ./rules/saves { Save }
import ./rules/treasure { TreasureId }

pub type Place = audience(Court) | party | dinner | shop | register | help

pub var room: Place? = none
var first_diary = new_diary()
var picked_id: TreasureId? = none

// A move in another tab may overtake whatever this one was in the middle of.
live saved = storage.slot(
  "diary",
  Save.playable(@first_diary),
  from_text: saves.read,
  to_text: saves.write,
  on.outside_change: put_everything_down(),
)

pub live have_rules_changed = @saved.value is :other_edition(_)
pub live is_save_unreadable = @saved.value is :unreadable(_)

live diary = if @saved.value is :playable(played) { played } else { @first_diary }
pub live game = @diary.replay() catch _ { panic("every move was tried before it was kept") }

// The treasure in your hand. It's put down by itself when it stops being yours.
pub live picked = @game.cupboard().first_where(item => item.id == @picked_id)

fn new_diary() -> Diary { Diary(u32(Random.below(1_000_000_000)), []) }

pub fn toggle_pick(id: TreasureId) {
  @picked_id = if @picked_id == id { none } else { id }
}

pub fn enter(place: Place) { @room = place }

pub fn leave() { @room = none }

// A question is about the game as it stands, so it's withdrawn if another tab changes that.
pub fn confirm(
  title: Str,
  detail: Str,
  accept: Str? = none,
  decline: Str? = none,
  is_destructive: Bool = false,
) -> Bool {
  asked_about = @saved.value
  await race(
    () => await dialog.confirm(
      title,
      detail: detail,
      accept: accept,
      decline: decline,
      is_destructive: is_destructive,
    ),
    () => {
      await until @saved.value != asked_about
      false
    },
  )
}

// Replaces the game that this tab shows, and no other. A tab that was frozen may have missed
// another's saves, and then this only catches it up, and returns false.
fn save(next: Diary) -> Bool {
  shown = @saved.value

  // A damaged save is set aside if there's room, in case someone can mend it.
  if shown is :unreadable(text) { _ = Storage.set(:local, "diary.unread", text) }
  @saved.change(kept => {
    if kept != shown { return false }
    kept = :playable(next)
    true
  })
}

// The move is tried on a copy first, so that one which is refused is never saved.
pub fn try_play(move: Move) -> Bool {
  var trial = copy @game
  moves.play(edit trial, move) catch _ { return false }
  save(Diary { ..@diary, moves: @diary.moves + [move] })
}

pub fn play(move: Move) { _ = try_play(move) }

// The game keeps no record of how a private present was taken, so that's worked out beforehand.
pub fn give(id: TreasureId, court: Court) -> Reception {
  reception = gifts.real_reception(@game, id, court)
  play(:give(id, court))
  @picked_id = none
  reception
}

pub fn end_month() {
  play(:end_month)
  @picked_id = none
}

pub fn start_over() {
  _ = save(new_diary())
  put_everything_down()
}

fn put_everything_down() {
  @picked_id = none
  @room = none
}
