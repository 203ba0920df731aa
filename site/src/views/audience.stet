// A call on a foreign court, where presents are given.
import ../art/stage { Gesture, Stage }
import ../rules/courts { Court }
import ../rules/gifts { Reception }
import ../rules/treasure { Treasure }
import ../rules/treaties
import ../state
import ../voices { voice }
import ../words
import ./cupboard { OwnShelf }
import ./history { History }
import ./offer { Offer }
import ./room { Room }
import ./standing { Standing }

// What has just happened on this visit. `item` is the present as it was before you gave it.
type Event = arrived | signed | gave(item: Treasure, reception: Reception)

pub view Audience(court: Court) {
  var latest = Event.arrived

  fn present(item: Treasure) { @latest = :gave(item, state.give(item.id, court)) }

  bow = treaties.bow(court, state.game.relation(court).credit)

  <Room title="{voice(court).envoy} of {words.country(court)}">
    <div class="two-sides">
      <div class="stack">
        <figure>
          <Stage
            court={court}
            bow={bow}
            gesture={gesture(@latest)}
            present={on_pedestal(court, @latest)}
          />
          <figcaption>
            <q>{speech(court, @latest)}</q><small>{words.bow_name(bow)}</small>
          </figcaption>
        </figure>
        <Tastes court={court}/>
      </div>
      <div class="stack">
        <Standing court={court} on.sign={if state.try_play(:sign(court)) { @latest = :signed }}/>
        if @latest is :gave(item, reception) {
          <Outcome court={court} item={item} reception={reception}/>
        } else if state.game.is_over() {
          <button type="button" class="primary" autofocus on.click={state.leave()}>
            "Write to the Minister"
          </button>
        } else {
          <Festivities court={court}/>
          <Business court={court} on.present={present(value)}/>
        }
      </div>
    </div>
  </Room>
}

fn gesture(latest: Event) -> Gesture {
  match latest {
    :arrived => :still
    :gave(_, reception) if reception.mood == :offended => :fuming
    :gave(_, _) | :signed => :thanking
  }
}

fn on_pedestal(court: Court, latest: Event) -> Treasure? {
  if latest is :gave(item, _) { return item }
  if state.game.relation(court).exchange is :they_owe(debt) {
    return state.game.treasure(debt.treasure)
  }

  state.picked
}

fn speech(court: Court, latest: Event) -> Text {
  lines = voice(court)
  match latest {
    :gave(item, reception) if reception.mood == :offended => {
      if item.history.was_held_by(:court(court)) { lines.owned_it } else { lines.saw_it }
    }
    :gave(item, _) => if item.esteem(court) > item.worth() { lines.delight } else { lines.thanks }
    :signed => lines.treaty
    :arrived => match state.game.relation(court).exchange {
      :settled => lines.greeting
      :they_owe(_) => lines.waiting
      :you_owe(_) => lines.expecting
    }
  }
}

view Tastes(court: Court) {
  <dl class="tastes">
    <dt>"Loves"</dt><dd>"{court.material.name} and {court.form.plural}"</dd>
    <dt>"Scorns"</dt><dd>{court.scorns.name}</dd>
    <dt>"Pride"</dt>
    <dd>"{court.pride.name}: aims {court.pride.outdo_percent - 100}% above a present"</dd>
    <dt>"Answers"</dt><dd>"in {court.delay.with_noun("month", "months")}"</dd>
  </dl>
}

view Festivities(court: Court) {
  celebration = state.game.celebration() else return

  if celebration.host != court or state.game.attendance(celebration.month) is not none { return }

  <p class="note row">
    "This is a private call."
    <button type="button" class="end" on.click={state.enter(:party)}>
      "Go in to the {celebration.occasion.name}"
    </button>
  </p>
}

view Business(court: Court, on.present: Treasure) {
  exchange = state.game.relation(court).exchange

  if exchange is :they_owe(debt) {
    <p class="note">
      "They have your {state.game.treasure(debt.treasure).name()}, and will answer it "
      "{words.when_answered(debt.due)}. A second present before then would be vulgar."
    </p>
    return
  }

  if exchange is :you_owe(debt) {
    <p class="note debt">
      "They sent you the {state.game.treasure(debt.treasure).name()}. By the end of "
      "{words.month_name(debt.due)} they expect something that they value above {debt.worth}."
    </p>
  }
  <OwnShelf/>
  if state.picked is some(item) {
    <Offer court={court} item={item} on.present={on.present(item)}/>
  } else if not state.game.cupboard().is_empty() {
    <p class="muted">"Choose a present from your cupboard."</p>
  }
}

view Outcome(court: Court, item: Treasure, reception: Reception) {
  <p
    role="status"
    class="note outcome"
    class.bad={reception.mood == :offended}
    class.good={reception.mood != :offended}
  >
    <b>"{words.signed(reception.credit)} credit. "</b>
    match reception.mood {
      :pleased => "They will answer the {item.name()} {words.when_answered(state.game.month + court.delay)}."
      :satisfied => "The {item.name()} answers their present, and you are even."
      :offended => "They remember the {item.name()}. They keep it, and send nothing back."
    }
  </p>
  <button type="button" class="primary" autofocus on.click={state.leave()}>
    "Take your leave"
  </button>
  <h3>"Its history"</h3>
  <History item={state.game.treasure(item.id)}/>
}
