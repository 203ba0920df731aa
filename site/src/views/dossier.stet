// The treasure in your hand: its picture, its history, and what can be done with it.
import icons { Icon }
import ../rules/shop
import ../rules/treasure { Treasure }
import ../state
import ../words
import ./expenses { Repair }
import ./history { History, Inquiry }
import ./portrait { Portrait }

pub view Dossier(item: Treasure) {
  <button type="button" class="ghost small back" on.click={state.toggle_pick(item.id)}>
    <Icon name={icons.arrow_left}/>"Back to the post"
  </button>
  <Portrait item={item}/>
  <div class="row">
    <Repair item={item}/>
    <button type="button" on.click={await sell(item)}>"Sell for {shop.sale_price(item)}"</button>
  </div>
  if item.condition != :perfect and shop.repair_price(item) > state.game.purse {
    <small>"To raise the money, sell something or sign a treaty."</small>
  }
  <h3>"Its history"</h3>
  <Inquiry item={item}/>
  <History item={item}/>
  <p class="note next">
    "Choose an embassy to give it to. Each tag shows how that court would value it."
  </p>
}

fn sell(item: Treasure) {
  offer = "Mrs. Magpie offers {words.crowns(shop.sale_price(item))}, and will sell it on."
  if await state.confirm("Sell the {item.name()}?", offer, accept: "Sell it", decline: "Keep it") {
    state.play(:sell(item.id))
  }
}
