// Embassy Square: the nine embassies and the dealer's shop.
import ../art/envoy { Envoy }
import ../art/honors { Bunting, Fireworks, Flagpole, Garlands }
import ../art/house { House }
import ../art/treasure_art { TreasureArt }
import ../rules/courts { Court, Holder }
import ../rules/secretary
import ../rules/treasure { Treasure }
import ../rules/treaties
import ../state
import ../words
import ./couriers { Couriers }

// The houses in reading order, in two rows of five.
pub const plots: List<Holder> = [
  :court(:aurelle), :court(:borovia), :court(:dunmarrow), :court(:hochstolz), :court(:kinsai),
  :court(:serenza), :court(:tulpen), :you, :court(:zaffara), :dealer,
]

pub view Square() {
  <section id="square" class="in-{words.season(state.game.month).name}" aria-label="Embassy Square">
    for i, holder in plots key i {
      match holder {
        :court(court) => <Embassy court={court}/>
        :you => <Premises holder={holder} purpose="Give a dinner" on.click={state.enter(:dinner)}/>
        :dealer => <Premises
          holder={holder}
          purpose="Buy secondhand"
          on.click={state.enter(:shop)}
        />
      }
    }
    <Couriers key={state.game.month}/>
  </section>
}

view Premises(holder: Holder, purpose: Str, ...button) {
  allies = Court.all.filter(court => state.game.relation(court).has_treaty)

  <button type="button" class="plain plot" aria-label={words.holder_name(holder)} ...>
    <svg viewBox="0 0 180 140" aria-hidden="true">
      <House holder={holder} is_shabby={holder == :you and allies.size < 2}/>
      if holder == :you { <Flagpole allies={allies}/> }
    </svg>
    <span class="plate"><b>{words.holder_name(holder)}</b><small>{purpose}</small></span>
  </button>
}

view Embassy(court: Court) {
  relation = state.game.relation(court)
  price = court.pride.treaty_price

  <button
    type="button"
    id="at-{court.name}"
    class="plain plot"
    aria-label={words.country(court)}
    aria-describedby="verdict-{court.name} plate-{court.name}"
    on.click={state.enter(:audience(court))}
  >
    <svg viewBox="0 0 180 140" aria-hidden="true">
      <House holder={:court(court)}/>
      if relation.has_treaty { <Bunting/> }
      if state.game.invitation()?.host == court { <Garlands/> }
      if state.game.celebration()?.host == court { <Fireworks/> }
      if relation.exchange is :they_owe(debt) {
        <svg class="on-step" x="42" y="93" width="44" height="44">
          <TreasureArt item={state.game.treasure(debt.treasure)}/>
        </svg>
      }
      <g transform="translate(151 136) scale(.76)">
        <Envoy court={court} bow={treaties.bow(court, relation.credit)}/>
      </g>
    </svg>
    if state.picked is some(item) and relation.exchange is not :they_owe(_) {
      <Verdict item={item} court={court}/>
    }
    <span class="plate" id="plate-{court.name}">
      <b>{words.country(court)}</b>
      <span
        class="credit"
        data-tip={
          if relation.has_treaty {
            "Your credit. The treaty is signed."
          } else {
            "Your credit, and the price of a treaty"
          }
        }
      >
        if relation.has_treaty { "{relation.credit} ✓" } else { "{relation.credit}/{price}" }
      </span>
      <Reminders court={court}/>
    </span>
  </button>
}

// The most pressing thing between you and a court. A debt of yours always shows, along with the
// tastes that your answer has to suit.
view Reminders(court: Court) {
  exchange = state.game.relation(court).exchange
  tastes = "♥ {court.material.name}, {court.form.plural}"

  if treaties.can_sign(state.game, court) {
    <small class="ready">"Ready to sign!"</small>
    if exchange is not :you_owe(_) { return }
  }

  match exchange {
    :settled => <small>{tastes}</small>
    :they_owe(debt) => <small class="awaited">"Answers {words.when_answered(debt.due)}"</small>
    :you_owe(debt) => {
      <small class="owed">"Beat {debt.worth} by {words.month_name(debt.due)}"</small>
      <small>{tastes}</small>
    }
  }
}

// What a court would make of the treasure in your hand.
view Verdict(item: Treasure, court: Court) {
  advice = secretary.advice(item, court)

  <span id="verdict-{court.name}" class="verdict tag is-{advice.name}">
    <span>{words.acquaintance(advice)}</span>
    if not advice.is_sure_to_offend() {
      <span class="value">
        if item.esteem(court) > item.worth() { "♥ " } "values it at " <b>"{item.esteem(court)}"</b>
      </span>
    }
  </span>
}
