// The game in progress, and what you're looking at.
import storage
import ./rules/moves { Diary }
import ./rules/treasure { TreasureId }

var first_diary = new_diary()
var picked_id: TreasureId? = none

live saved = storage.slot("diary", @first_diary)

pub live game = @saved.value.replay()

// The treasure in your hand. It's put down by itself when it stops being yours.
pub live picked = @game.cupboard().first_where(item => item.id == @picked_id)

fn new_diary() -> Diary { Diary { seed: u32(Random.below(1_000_000_000)) } }

pub fn toggle_pick(id: TreasureId) {
  @picked_id = if @picked_id == id { none } else { id }
}
