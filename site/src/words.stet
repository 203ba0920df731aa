// What the page calls people, dates and sums.
import ./rules/calendar { Celebration }
import ./rules/courts { Court, Holder }
import ./rules/game { comes_in_time }
import ./rules/secretary { Advice }
import ./rules/treaties { deepest_bow }

pub table country(court: Court) -> Str {
  :aurelle   => "Aurelle"
  :borovia   => "Borovia"
  :dunmarrow => "Dunmarrow"
  :hochstolz => "Hochstolz"
  :kinsai    => "Kinsai"
  :serenza   => "Serenza"
  :tulpen    => "Tulpen"
  :zaffara   => "Zaffara"
}

pub fn holder_name(holder: Holder) -> Str {
  match holder {
    :you => "Your embassy"
    :dealer => "Magpie’s shop"
    :court(court) => country(court)
  }
}

pub fn title(celebration: Celebration) -> Text {
  "{country(celebration.host)}’s {celebration.occasion.name}"
}

pub table acquaintance(advice: Advice) -> Str {
  :safe     => "new to them"
  :unsure   => "may know it"
  :owned_it => "owned it"
  :saw_it   => "has seen it"
}

pub fn bow_name(degrees: Int) -> Str {
  if degrees == deepest_bow { return "The deepest of bows" }
  match degrees {
    0 => "Bolt upright"
    1..=19 => "A nod"
    20..=39 => "A polite bow"
    40..=59 => "A handsome bow"
    60..=79 => "A sweeping bow"
    else => "Nose in the air"
  }
}

pub type Season = spring | summer | autumn | winter

// The posting begins in March.
pub fn season(month: Int) -> Season { Season.all[(month - 1) / 3 % 4] }

const month_names: List<Text> = [
  "March", "April", "May", "June", "July", "August",
  "September", "October", "November", "December", "January", "February",
]

pub fn month_name(month: Int) -> Text { month_names[(month - 1) % 12] }

pub fn when_answered(due: Int) -> Text {
  if comes_in_time(due) { "in {month_name(due)}" } else { "after you sail" }
}

pub fn crowns(sum: Int) -> Text { sum.with_noun("crown", "crowns") }

pub fn signed(number: Int) -> Text {
  if number < 0 { "−{-number}" } else { "+{number}" }
}

pub fn date(month: Int) -> Text { "{month_name(month)} {1784 + (month + 1) / 12}" }

// Joins names as in "A, B and C".
pub fn countries(courts: [Court]) -> Text {
  names = courts.map(court => "{country(court)}")
  if names.size < 2 { return names.join("") }
  "{names[..names.size - 1].join(", ")} and {names[names.size - 1]}"
}
