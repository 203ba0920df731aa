// One treasure: what it's worth on the market, and what it's worth in a court's eyes.
import ./courts { Court, Holder }
import ./kinds { Condition, Form, Material }
import ./provenance { Provenance }

pub const treasure_count = 64

pub type TreasureId = Int where 0 <= it < treasure_count

// `traced` is how many of its stays, from the first, you know all about.
pub data Treasure {
  key id: TreasureId,
  full_worth: Size,
  history: Provenance,
  condition: Condition = :perfect,
  engraved_for: Court? = none,
  traced: Int = 0,
}

pub fn id_of(material: Material, form: Form) -> TreasureId { Int(form) * 8 + Int(material) }

pub fn form_of(id: TreasureId) -> Form { Form.all[id / 8] }

pub fn material_of(id: TreasureId) -> Material { Material.all[id % 8] }

pub fn name_of(id: TreasureId) -> Text { "{material_of(id).label} {form_of(id).label}" }

pub proof fn no_two_are_alike(a: TreasureId, b: TreasureId) {
  claim a == b or form_of(a) != form_of(b) or material_of(a) != material_of(b)
}

pub fn Treasure.name(self) -> Text { name_of(@id) }

pub fn Treasure.holder(self) -> Holder { @history.holder() }

pub fn Treasure.worth(self) -> Int {
  claim 0 <= result <= @full_worth
  claim if @condition == :perfect { result == @full_worth }

  @full_worth * @condition.percent / 100
}

// Why a court thinks more or less of a treasure than the market does.
pub table Opinion | percent: Int {
  loved_form      | 50
  loved_material  | 50
  own_arms        | 40
  scorned         | -40
  rival_arms      | -20
}

pub fn Treasure.opinions(self, court: Court) -> List<Opinion> {
  Opinion.all.filter(opinion => match opinion {
    :loved_form => form_of(@id) == court.form
    :loved_material => material_of(@id) == court.material
    :own_arms => @engraved_for == court
    :scorned => material_of(@id) == court.scorns
    :rival_arms => @engraved_for is some(other) and other != court
  })
}

// What the treasure is worth in this court's eyes.
pub fn Treasure.esteem(self, court: Court) -> Int {
  @worth() * (100 + @opinions(court).sum(opinion => opinion.percent)) / 100
}
