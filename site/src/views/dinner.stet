// Your own embassy, where dinners are given.
import ../art/crest { Crest }
import ../art/dining_room { DiningRoom }
import ../rules/courts { Court }
import ../rules/dinners { max_guests }
import ../rules/secretary
import ../rules/treasure { Treasure }
import ../state
import ../words
import ./cupboard { OwnShelf }
import ./history { History }
import ./room { Room }

pub view Dinner() {
  var guests: List<Court> = []
  var served: Treasure? = none  // The centerpiece, as it was before the guests saw it.

  fn serve(item: Treasure) {
    if state.try_play(:dine(item.id, @guests)) { @served = item }
  }

  <Room title="Dinner at your embassy">
    <div class="two-sides">
      <div class="stack">
        <DiningRoom
          guests={@guests}
          centerpiece={@served else state.picked}
          is_served={@served is not none}
        />
        <p>
          "Show a treasure to as many as {max_guests} guests. You earn credit and keep the treasure, "
          "and their gossip tells you its whole history. But they will always remember it."
        </p>
      </div>
      <div class="stack">
        if @served is some(item) {
          <AfterDinner item={item} guests={@guests}/>
        } else if state.game.has_dined {
          <p class="note">"Your cook can manage only one dinner a month."</p>
        } else {
          <OwnShelf/>
          if state.picked is some(item) {
            <GuestList item={item} guests={edit @guests} on.serve={serve(item)}/>
          } else {
            <p class="muted">"You need a centerpiece from your cupboard."</p>
          }
        }
      </div>
    </div>
  </Room>
}

view GuestList(item: Treasure, edit guests: List<Court>, on.serve) {
  price = dinners.price(@guests)

  <div class="guest-list" role="group" aria-label="Guests">
    for court in Court.all {
      <label>
        <input
          type="checkbox"
          aria-label="Invite {words.country(court)}"
          aria-describedby="prospect-{court.name}"
          checked={@guests.has(court)}
          disabled={@guests.size >= max_guests and not @guests.has(court)}
          on.change={
            if checked { @guests.push(court) } else { @guests.retain(guest => guest != court) }
          }
        />
        <Crest holder={:court(court)}/>
        <span id="prospect-{court.name}">
          <b>"{words.country(court)}, +{dinners.credit_from(item, court)} credit"</b>
          <small>"{words.crowns(court.pride.plate_price)} · {remark(item, court)}"</small>
        </span>
      </label>
    }
  </div>
  <button
    type="button"
    class="primary"
    disabled={@guests.is_empty() or price > state.game.purse}
    on.click={on.serve()}
  >
    if @guests.is_empty() { "Choose your guests" } else { "Serve dinner for {price}" }
  </button>
  if price > state.game.purse {
    <p class="note bad">"You’re {words.crowns(price - state.game.purse)} short."</p>
  }
}

fn remark(item: Treasure, guest: Court) -> Str {
  match dinners.reaction(item, guest) {
    :flattered => "their gift"
    :bored => "bored of it"
    :impressed => words.acquaintance(secretary.advice(item, guest))
  }
}

view AfterDinner(item: Treasure, guests: [Court]) {
  gains = guests.map(guest => "{words.country(guest)} +{dinners.credit_from(item, guest)}")

  <p role="status" class="note good">
    "The {item.name()} draws attention from the soup. Credit: {gains.join(", ")}."
  </p>
  <button type="button" class="primary" autofocus on.click={state.leave()}>"See them out"</button>
  <h3>"What the guests let slip"</h3>
  <History item={state.game.treasure(item.id)}/>
}
