// What's kept in the browser, and whether it can be played on.
import json { Json }
import ./moves { Diary, edition }

// A save is unreadable if it's damaged, or has a move that the rules refuse.
pub type Save = playable(Diary) | other_edition(Text) | unreadable(Text)

// All that can be read of another edition's save. Those from before there were editions have none.
data Stamp { edition: Int? = none }

pub Save is Json
Stamp is Json

pub fn read(text: Str) -> Save {
  claim if result is :playable(diary) {
    json.try_decode<Diary>(text) == diary and diary.edition == edition
  }

  claim if result is :playable(diary) { Diary.replay(diary) returned _ }

  if json.try_decode<Diary>(text) is some(diary) and diary.edition == edition {
    _ = diary.replay() catch _ { return :unreadable(text) }
    return :playable(diary)
  }

  stamp = json.try_decode<Stamp>(text) else return :unreadable(text)
  if stamp.edition == edition { :unreadable(text) } else { :other_edition(text) }
}

pub fn write(save: Save) -> Text {
  match save {
    :playable(diary) => json.encode(diary)
    :other_edition(text) | :unreadable(text) => text
  }
}
