// What's kept in the browser, and whether it can be played on.
import json { Json }
import ./moves { Diary, edition }

pub type Save = playable(Diary) | other_edition(Text)

// All that can be read of another edition's save. Those from before there were editions have none.
data Stamp { edition: Int? = none }

pub Save is Json
Stamp is Json

// This is none if the text is damaged, or has a move that the rules refuse.
pub fn read(text: Str) -> Save? {
  claim if result is some(:playable(diary)) {
    json.try_decode<Diary>(text) == diary and diary.edition == edition
  }

  claim if result is some(:playable(diary)) { Diary.replay(diary) returned _ }

  if json.try_decode<Diary>(text) is some(diary) and diary.edition == edition {
    _ = diary.replay() catch _ { return none }
    return Save.playable(diary)
  }

  stamp = try json.try_decode<Stamp>(text)
  if stamp.edition == edition { none } else { Save.other_edition(text) }
}

pub fn write(save: Save) -> Text {
  match save {
    :playable(diary) => json.encode(diary)
    :other_edition(text) => text
  }
}
