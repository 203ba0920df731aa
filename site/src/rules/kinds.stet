// What a treasure can be. There's one treasure for each pair of a form and a material.

pub table Form | label: Str | plural: Str {
  vase         | "Vase"     | "vases"
  clock        | "Clock"    | "clocks"
  teapot       | "Teapot"   | "teapots"
  saber        | "Saber"    | "sabers"
  fan          | "Fan"      | "fans"
  goblet       | "Goblet"   | "goblets"
  songbird     | "Songbird" | "songbirds"
  elephant     | "Elephant" | "elephants"
}

pub table Material | label: Str {
  porcelain        | "Porcelain"
  copper           | "Copper"
  lacquer          | "Lacquer"
  jade             | "Jade"
  amethyst         | "Amethyst"
  lapis            | "Lapis"
  silver           | "Silver"
  gold             | "Gold"
}

// `percent` is how much of its worth a treasure keeps.
pub table Condition | percent: Int {
  perfect           | 100
  chipped           | 75
  cracked           | 50
}
