// The treasure in your hand: its picture, its history, and what can be done with it.
import icons { Icon }
import ../art/treasure_art { TreasureArt }
import ../rules/shop
import ../rules/treasure { Treasure }
import ../state
import ../words
import ./history { History, Inquiry }

pub view Dossier(item: Treasure) {
  <button type="button" class="ghost small back" on.click={state.toggle_pick(item.id)}>
    <Icon name={icons.arrow_left}/>"Back to the post"
  </button>
  <Portrait item={item}/>
  <div class="row">
    <Repair item={item}/>
    <button type="button" on.click={await sell(item)}>"Sell for {shop.sale_price(item)}"</button>
  </div>
  if item.condition != :perfect and shop.repair_price(item) > state.game.purse {
    <small>"To raise the money, sell something or sign a treaty."</small>
  }
  <h3>"Its history"</h3>
  <Inquiry item={item}/>
  <History item={item}/>
  <p class="note next">
    "Choose an embassy to give it to. Each tag shows how that court would value it."
  </p>
}

pub view Portrait(item: Treasure) {
  <div class="portrait">
    <span><TreasureArt item={item}/></span>
    <div>
      <h2>{item.name()}</h2>
      <p>"Worth " <b>{words.crowns(item.worth())}</b></p>
      if item.condition != :perfect {
        <p>"It’s {item.condition.name}. Repaired, it would be worth {item.full_worth}."</p>
      }
      if item.engraved_for is some(court) { <p>"It bears the arms of {words.country(court)}."</p> }
    </div>
  </div>
}

pub view Repair(item: Treasure) {
  if item.condition == :perfect { return }
  <Expense verb="Repair" price={shop.repair_price(item)} on.pay={state.play(:repair(item.id))}/>
}

// A button that costs crowns, and is disabled when you're short of them. It can still take the
// focus then, so that a screen reader gives its price.
pub view Expense(verb: Str, price: Int, on.pay, ...button) {
  <button type="button" aria-disabled={price > state.game.purse} on.click={on.pay()} ...>
    "{verb} for {price}"
  </button>
}

fn sell(item: Treasure) {
  offer = "Mrs. Magpie offers {words.crowns(shop.sale_price(item))}, and will sell it on."
  if await state.confirm("Sell the {item.name()}?", offer, accept: "Sell it", decline: "Keep it") {
    state.play(:sell(item.id))
  }
}
