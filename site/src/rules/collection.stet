// Every treasure in the city. Only the methods here can change one, and none of them can add a
// treasure, lose one or erase any of its history.
import ./courts { Court, Holder }
import ./kinds { Condition }
import ./provenance { Provenance, Stay }
import ./treasure { Treasure, TreasureId, treasure_count }

pub type Collection { pub readonly items: List<Treasure> }
  claim @items.size == treasure_count
  claim every i, item in @items { item.id == i }
  claim every method { @continues(old self) }

// `origin` gives a treasure's first holder and its worth.
pub fn Collection.new(origin: fn(TreasureId) -> (Holder, Size)) -> Collection {
  claim result.is_dated_up_to(0)

  var items = List<Treasure>()
  for id in 0..treasure_count {
    (holder, full_worth) = origin(id)
    items.push(Treasure { id, full_worth, history: Provenance(holder) })
  }

  Collection { items }
}

pub fn Collection.get(self, id: TreasureId) -> read Treasure { @items[id] }

pub fn Collection.held_by(self, holder: Holder) -> List<Treasure> {
  claim every item in result { item.holder() == holder and item == @get(item.id) }
  claim every item in @items { item.holder() != holder or result.has(item) }

  @items.filter(item => item.holder() == holder)
}

// Every gift and every sale goes through this or the next, so every caller has to prove that the
// giver really has the treasure.
pub fn Collection.hand_over(edit self, id: TreasureId, from: Holder, to: Holder, month: Int) {
  proved require @get(id).holder() == from
  claim @get(id).holder() == to
  claim @get(id).history.adds_stay((old self).get(id).history, to, month)
  claim @get(id) == Treasure { ..(old self).get(id), history: @get(id).history }
  claim @get(id).worth() == (old self).get(id).worth()
  claim @differs_only_in(old self, id)

  @items[id].history.pass_to(to, month)
}

pub fn Collection.hand_over_in_public(
  edit self,
  id: TreasureId,
  from: Court,
  to: Court,
  onlooker: Court,
  month: Int,
) {
  proved require @get(id).holder() == :court(from)
  spec next = Stay { holder: :court(to), giver: Holder.court(from), since: month, onlooker }
  claim @get(id).history.adds_guests_and_stay((old self).get(id).history, [onlooker], next)
  claim @get(id) == Treasure { ..(old self).get(id), history: @get(id).history }
  claim @differs_only_in(old self, id)

  @items[id].history.pass_in_public(to, onlooker, month)
}

pub fn Collection.show(edit self, id: TreasureId, guest: Court) {
  claim @get(id).holder() == (old self).get(id).holder()
  claim @get(id).history.is_remembered_by(guest)
  claim @get(id).history.adds_guests((old self).get(id).history, [guest])
  claim @get(id) == Treasure { ..(old self).get(id), history: @get(id).history }
  claim @differs_only_in(old self, id)

  @items[id].history.show_to(guest)
}

pub fn Collection.set_condition(edit self, id: TreasureId, condition: Condition) {
  claim @get(id).history == (old self).get(id).history and @differs_only_in(old self, id)

  @items[id].condition = condition
}

pub fn Collection.engrave(edit self, id: TreasureId, court: Court) {
  claim @get(id).history == (old self).get(id).history and @differs_only_in(old self, id)

  @items[id].engraved_for = court
}

// Lets you know the treasure's whole history so far.
pub fn Collection.trace(edit self, id: TreasureId) {
  claim @get(id).history == (old self).get(id).history and @differs_only_in(old self, id)

  @items[id].traced = @items[id].history.stays.size
}

pub spec fn Collection.differs_only_in(self, other: Collection, id: TreasureId) -> Bool {
  every each: TreasureId { each == id or @get(each) == other.get(each) }
}

pub proof fn gains_at_most_one(
  earlier: Collection,
  later: Collection,
  id: TreasureId,
  holder: Holder,
) {
  require later.differs_only_in(earlier, id)
  claim later.held_by(holder).size <= earlier.held_by(holder).size + 1

  prove later.items == earlier.items.with_item_at(id, later.get(id))
}

// Whether the only news in any history is that this treasure changed hands in this month.
pub spec fn Collection.records_handover(
  self,
  earlier: Collection,
  id: TreasureId,
  from: Holder,
  to: Holder,
  month: Int,
) -> Bool {
  earlier.get(id).holder() == from
    and @get(id).history.adds_stay(earlier.get(id).history, to, month)
    and @get(id).worth() == earlier.get(id).worth()
    and @differs_only_in(earlier, id)
}

// Whether no history has a date that's after this month, or before an earlier holder's.
pub spec fn Collection.is_dated_up_to(self, month: Int) -> Bool {
  every id: TreasureId {
    stays = @get(id).history.stays
    every at, stay in stays {
      stay.since <= month and (at == 0 or stays[at - 1].since <= stay.since)
    }
  }
}

pub spec fn Collection.continues(self, earlier: Collection) -> Bool {
  every id: TreasureId { @get(id).history.continues(earlier.get(id).history) }
}
