// A treasure's picture, with its worth, its condition and its arms.
import ../art/treasure_art { TreasureArt }
import ../rules/treasure { Treasure }
import ../words

pub view Portrait(item: Treasure) {
  <div class="portrait">
    <span><TreasureArt item={item}/></span>
    <div>
      <h2>{item.name()}</h2>
      <p>"Worth " <b>{words.crowns(item.worth())}</b></p>
      if item.condition != :perfect {
        <p>"It’s {item.condition.name}. Repaired, it would be worth {item.full_worth}."</p>
      }
      if item.engraved_for is some(court) { <p>"It bears the arms of {words.country(court)}."</p> }
    </div>
  </div>
}
