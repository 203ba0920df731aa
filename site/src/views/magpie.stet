// The dealer's window.
import ../rules/shop
import ../rules/treasure { Treasure, TreasureId }
import ../state
import ./cupboard { Shelf }
import ./expenses { Expense }
import ./history { History }
import ./portrait { Portrait }
import ./room { Room }

pub view Magpie() {
  var examined: TreasureId? = none
  var bought: Treasure? = none
  live stock = state.game.treasures.held_by(:dealer).sorted_by(item => item.worth())

  <Room title="Magpie’s shop">
    <div class="stack">
      <p>
        <i>"“Slightly broken, dear, and I never ask where from.” "</i>
        "Mrs. Magpie sells at full worth. To sell her something, pick it in your own cupboard."
      </p>
      <Shelf items={@stock} picked={@examined} on.pick={@examined = value}/>
      if @stock.first_where(item => item.id == @examined) is some(item) {
        <div class="two-sides">
          <div class="stack">
            <Portrait item={item}/>
            <Expense
              class="primary"
              verb="Buy"
              price={shop.purchase_price(item)}
              on.pay={if state.try_play(:buy(item.id)) { @bought = item }}
            />
          </div>
          <History item={item}/>
        </div>
      } else if @bought is some(item) {
        <p role="status" class="note good">"The {item.name()} is in your cupboard."</p>
      }
    </div>
  </Room>
}
