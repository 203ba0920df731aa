// What you hear at the start of a month.
import ./calendar { Celebration }
import ./courts { Court, Holder }
import ./kinds { Form, Material }
import ./treasure { TreasureId }

pub type News =
  | answered(court: Court, yours: TreasureId, theirs: TreasureId)
  | outdone(court: Court, yours: TreasureId, credit: Int)
  | overture(court: Court, theirs: TreasureId, due: Int)
  | neglected(court: Court, theirs: TreasureId, credit: Int)
  | income(crowns: Int)
  | signed_on_the_quay(court: Court)
  | invited(celebration: Celebration)
  // `esteem` is the present's value to the host.
  | brought(guest: Court, host: Court, onlooker: Court, present: TreasureId, esteem: Int)
  | empty_handed(guest: Court, host: Court)
  // A rumor holds only its words, since which treasure it's about is a secret.
  | parcel(from: Holder, to: Holder, form: Form)
  | dinner(host: Court, guests: List<Court>, material: Material)

pub data Report { month: Int, news: News }

pub fn News.is_rumor(self) -> Bool { self is :parcel(_, _, _) | :dinner(_, _, _) }
