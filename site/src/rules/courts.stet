// The eight foreign courts, and everyone else who can hold a treasure.
import json { Json }
import ./kinds { Form, Material }

// A prouder court outdoes a present by more, takes a slight harder, and costs more to win.
pub table Pride | outdo_percent: Int | slight: Int | treaty_price: Int | plate_price: Int {
  modest        | 115                | 10          | 60                | 10
  proud         | 135                | 20          | 90                | 15
  haughty       | 160                | 30          | 120               | 20
}

// `delay` is the months that a court takes to answer, and `income` what its treaty pays a month.
pub table Court | form: Form | material: Material | scorns: Material | pride: Pride | delay: Int
    | income: Int {
  aurelle   | :fan      | :gold      | :copper    | :haughty | 3 | 30
  borovia   | :goblet   | :amethyst  | :porcelain | :proud   | 3 | 20
  dunmarrow | :teapot   | :copper    | :gold      | :modest  | 2 | 10
  hochstolz | :saber    | :porcelain | :amethyst  | :haughty | 3 | 30
  kinsai    | :clock    | :jade      | :silver    | :haughty | 4 | 30
  serenza   | :elephant | :lacquer   | :jade      | :proud   | 2 | 20
  tulpen    | :vase     | :silver    | :lapis     | :modest  | 1 | 10
  zaffara   | :songbird | :lapis     | :lacquer   | :proud   | 2 | 20
}

pub Court is Json

pub type Holder = you | dealer | court(Court)
