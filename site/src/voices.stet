// Who the envoys are, and what they say.
import ./rules/courts { Court }
import ./rules/gifts { Reception }
import ./rules/treasure { Treasure }

pub data Voice {
  envoy: Text,
  greeting: Text,
  thanks: Text,
  delight: Text,
  waiting: Text,
  expecting: Text,
  owned_it: Text,
  saw_it: Text,
  treaty: Text,
  admiration: Text,  // As a guest, of your present to someone else.
  toast: Text,
}

// What an envoy says of a present that you've just given, whether to it or in front of it.
pub fn remark_on(present: Treasure, reception: Reception) -> Text {
  court = reception.court
  lines = voice(court)
  if reception.mood == :offended {
    // The last stay is the receiver's, and has only just begun.
    past = present.history.stays[..present.history.stays.size - 1]
    has_owned_it = past.any(stay => stay.holder == :court(court))
    return if has_owned_it { lines.owned_it } else { lines.saw_it }
  }

  if present.holder() != :court(court) { return lines.admiration }
  if present.esteem(court) > present.worth() { lines.delight } else { lines.thanks }
}

pub fn voice(court: Court) -> Voice {
  match court {
    :aurelle => Voice {
      envoy: "The Marquise de Frou",
      greeting: "Pomfret? I had always taken it for a fish.",
      thanks: "How brave of you. We must show you how it’s done.",
      delight: "Oh! It very nearly deserves me.",
      waiting: "One cannot hurry magnificence, Ambassador.",
      expecting: "I have cleared a small space on the mantel. It is still clear.",
      owned_it: "I grew tired of this once already. Must I do it twice?",
      saw_it: "I sat opposite this for eleven courses. Good day.",
      treaty: "Very well. Pomfret is in fashion.",
      admiration: "I should have brought that myself, had it been larger.",
      toast: "To Pomfret, which I have always adored since this evening.",
    }
    :borovia => Voice {
      envoy: "Prince Grumov",
      greeting: "Come in, little ambassador! You look underfed.",
      thanks: "Ha! You give me this, I give you bigger.",
      delight: "Look, I am weeping. Into the beard it goes.",
      waiting: "It comes by sledge. There have been wolves.",
      expecting: "I gave with my whole heart. Now I wait with it.",
      owned_it: "Here is the mark of my own teeth. You wound me!",
      saw_it: "I have drunk to this thing’s health before. I forget nothing!",
      treaty: "Brothers! Somebody break a glass.",
      admiration: "So small an ambassador, and so big a present!",
      toast: "To Pomfret! Drink, all of you, and then eat the glass.",
    }
    :dunmarrow => Voice {
      envoy: "The Muckle Laird",
      greeting: "You’ll have had your tea.",
      thanks: "That’s kind. I’ll see what’s in the attic.",
      delight: "Now that is a sensible object.",
      waiting: "It’s a large attic.",
      expecting: "There’s no hurry. I’ve only written down the date.",
      owned_it: "That held our scullery door open. I’d know it anywhere.",
      saw_it: "I don’t dine out often, so I mind what’s on the table.",
      treaty: "Aye, go on. Use your own ink.",
      admiration: "That’ll have cost somebody a bit.",
      toast: "To Pomfret. Open the second bottle, and mark the level.",
    }
    :hochstolz => Voice {
      envoy: "Marshal von Prunk",
      greeting: "You have four minutes. You have used one.",
      thanks: "A present! We shall retaliate.",
      delight: "Magnificent. My mustache is at attention.",
      waiting: "Our reply is being mobilized.",
      expecting: "We have fired the first present. We await your volley.",
      owned_it: "Inventory number 4,417. It is OURS, Ambassador.",
      saw_it: "I have inspected this object before. This is an ambush!",
      treaty: "Peace! How disappointing. Where do I sign?",
      admiration: "A bold maneuver. We have been outflanked.",
      toast: "Glasses, PRESENT! To Pomfret! Glasses, DOWN!",
    }
    :kinsai => Voice {
      envoy: "Grand Secretary Lan",
      greeting: "Our maps show Pomfret. We had thought it was a tea stain.",
      thanks: "The Ministry of Replies will be informed.",
      delight: "I may be moved to a short poem.",
      waiting: "Your present has reached the sixth of nine committees.",
      expecting: "The archive has left a line blank for you.",
      owned_it: "Our archive has a scroll on this object. Shall I read it aloud?",
      saw_it: "I wrote a poem about this once, at dinner. It was not kind.",
      treaty: "Let it stand for a thousand years, on a trial basis.",
      admiration: "I shall mention it favorably in a footnote.",
      toast: "The Ministry of Toasts has approved the word Pomfret.",
    }
    :serenza => Voice {
      envoy: "Contessa Sottovoce",
      greeting: "I know why you’ve come, but do tell me anyway.",
      thanks: "What a surprise! My spies said it would be tomorrow.",
      delight: "Who told you? No, don’t. I’ll find out.",
      waiting: "Leave a window open, and ask no questions.",
      expecting: "You owe me nothing, darling. I shall tell everyone how much.",
      owned_it: "My letter is still in the secret compartment. Really, darling.",
      saw_it: "We have met before, this trinket and I. Everyone shall hear of it.",
      treaty: "Signed, and with my real name.",
      admiration: "Charming. I shall find out what you paid.",
      toast: "To Pomfret! Do drink, darlings. This one is only wine.",
    }
    :tulpen => Voice {
      envoy: "Burgomaster Florijn",
      greeting: "Wipe your feet. What are you offering?",
      thanks: "Received in good order. You’ll have it back with interest.",
      delight: "Sound workmanship! I may even leave it unsold.",
      waiting: "Terms are thirty days, Ambassador.",
      expecting: "A friendly reminder that your friendship is outstanding.",
      owned_it: "That is our price, on the bottom, in my handwriting.",
      saw_it: "I valued this once over the soup. It was not new then.",
      treaty: "In triplicate, please.",
      admiration: "I have priced it from here, and I congratulate you.",
      toast: "To Pomfret, whose stock is rising.",
    }
    :zaffara => Voice {
      envoy: "The Vizier Bulbul",
      greeting: "A guest! The morning is improved.",
      thanks: "You are too generous, and I shall have to be more so.",
      delight: "The moon will be jealous. Let her.",
      waiting: "My astronomers are choosing the right afternoon.",
      expecting: "A present is a question, my friend. I do love an answer.",
      owned_it: "Swallows come home, and are welcome. This is not a swallow.",
      saw_it: "A tale told twice is a poor tale, and I have heard this one.",
      treaty: "It was written in the stars. Now let us have it on paper.",
      admiration: "The lamps grow dim beside it.",
      toast: "To Pomfret! I shall have a star named after it. A small one.",
    }
  }
}
