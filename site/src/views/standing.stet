// Your credit with a court, and the treaty that it buys.
import ../rules/courts { Court }
import ../rules/treaties
import ../state
import ../words

pub view Standing(court: Court, on.sign) {
  relation = state.game.relation(court)
  price = court.pride.treaty_price
  income = "{words.crowns(court.income)} a month"

  <div class="standing">
    <b>"Your credit: {relation.credit}"</b>
    if not relation.has_treaty {
      <span>"A treaty costs {price}, and pays {income}"</span>
      <progress
        aria-label="Credit toward a treaty"
        max={price}
        value={relation.credit.clamp(0, price)}
      ></progress>
    } else if relation.credit >= 0 {
      <span class="success">"Your treaty pays {income}"</span>
    } else {
      <span class="danger">"Your treaty pays nothing until that’s back to 0"</span>
    }
  </div>
  if treaties.can_sign(state.game, court) {
    <button type="button" class="primary" on.click={on.sign()}>
      "Sign the treaty for {price} credit"
    </button>
  }
}
