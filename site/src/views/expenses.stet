// The buttons that cost crowns.
import ../rules/shop
import ../rules/treasure { Treasure }
import ../state

// A button that costs crowns, and is disabled when you're short of them. It can still take the
// focus then, so that a screen reader gives its price.
pub view Expense(verb: Str, price: Int, on.pay, ...button) {
  <button type="button" aria-disabled={price > state.game.purse} on.click={on.pay()} ...>
    "{verb} for {price}"
  </button>
}

pub view Repair(item: Treasure) {
  if item.condition == :perfect { return }
  <Expense verb="Repair" price={shop.repair_price(item)} on.pay={state.play(:repair(item.id))}/>
}
