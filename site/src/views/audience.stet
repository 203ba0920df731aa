// A call on a foreign court, where presents are given.
import ../art/stage { Gesture, Stage }
import ../rules/celebrations
import ../rules/courts { Court }
import ../rules/gifts { Prospect, Reception }
import ../rules/treasure { Treasure, TreasureId }
import ../rules/treaties
import ../state
import ../voices { voice }
import ../words
import ./cupboard { OwnShelf }
import ./offer { Hopes, Leavetaking, Offer }
import ./room { Room }
import ./standing { Standing }

// What has just happened on this visit.
type Event = arrived | signed | gave(present: TreasureId, reception: Reception)

pub view Audience(court: Court) {
  var latest = Event.arrived

  fn present(item: Treasure) { @latest = :gave(item.id, state.give(item.id, court)) }

  bow = treaties.bow(court, state.game.relation(court).credit)

  <Room title="{voice(court).envoy} of {words.country(court)}">
    <div class="two-sides">
      <div class="stack">
        <figure>
          <Stage
            court={court}
            bow={bow}
            gesture={gesture(@latest)}
            present={on_pedestal(court, @latest)}
          />
          <figcaption>
            <q>{speech(court, @latest)}</q><small>{words.bow_name(bow)}</small>
          </figcaption>
        </figure>
        <Tastes court={court}/>
      </div>
      <div class="stack">
        <Standing court={court} on.sign={if state.try_play(:sign(court)) { @latest = :signed }}/>
        if @latest is :gave(id, reception) {
          <PrivateOutcome item={state.game.treasure(id)} reception={reception}/>
        } else if state.game.is_over() {
          <button type="button" class="primary" autofocus on.click={state.leave()}>
            "Write to the Minister"
          </button>
        } else {
          <Festivities court={court}/>
          <PrivateCall court={court} on.present={present(value)}/>
        }
      </div>
    </div>
  </Room>
}

fn gesture(latest: Event) -> Gesture {
  match latest {
    :arrived => :still
    :gave(_, reception) if reception.mood == :offended => :fuming
    :gave(_, _) | :signed => :thanking
  }
}

fn on_pedestal(court: Court, latest: Event) -> Treasure? {
  if latest is :gave(id, _) { return state.game.treasure(id) }
  if state.game.relation(court).exchange is :they_owe(debt) {
    return state.game.treasure(debt.treasure)
  }

  state.picked
}

fn speech(court: Court, latest: Event) -> Text {
  lines = voice(court)
  match latest {
    :gave(id, reception) => voices.remark_on(state.game.treasure(id), reception)
    :signed => lines.treaty
    :arrived => match state.game.relation(court).exchange {
      :settled => lines.greeting
      :they_owe(_) => lines.waiting
      :you_owe(_) => lines.expecting
    }
  }
}

view Tastes(court: Court) {
  <dl class="tastes">
    <dt>"Loves"</dt><dd>"{court.material.name} and {court.form.plural}"</dd>
    <dt>"Scorns"</dt><dd>{court.scorns.name}</dd>
    <dt>"Pride"</dt>
    <dd>"{court.pride.name}: aims {court.pride.outdo_percent - 100}% above a present"</dd>
    <dt>"Answers"</dt><dd>"in {court.delay.with_noun("month", "months")}"</dd>
  </dl>
}

view Festivities(court: Court) {
  celebration = state.game.celebration() else return

  if celebration.host != court or state.game.attendance(celebration.month) is not none { return }

  <p class="note row">
    "This is a private call."
    <button type="button" class="end" on.click={state.enter(:party)}>
      "Go in to the {celebration.occasion.name}"
    </button>
  </p>
}

view PrivateCall(court: Court, on.present: Treasure) {
  exchange = state.game.relation(court).exchange

  if exchange is :they_owe(debt) {
    <p class="note">
      "They have your {state.game.treasure(debt.treasure).name()}, and will answer it "
      "{words.when_answered(debt.due)}. A second present before then would be vulgar."
    </p>
    return
  }

  if exchange is :you_owe(debt) {
    <p class="note debt">
      "They sent you the {state.game.treasure(debt.treasure).name()}. By the end of "
      "{words.month_name(debt.due)} they expect something that they value above {debt.worth}."
    </p>
  }
  <OwnShelf/>
  if state.picked is some(item) {
    <PrivateOffer court={court} item={item} on.present={on.present(item)}/>
  } else if not state.game.cupboard().is_empty() {
    <p class="muted">"Choose a present from your cupboard."</p>
  }
}

view PrivateOffer(court: Court, item: Treasure, on.present) {
  prospect = gifts.prospect(state.game, item.id, court)

  <Offer item={item} receiver={prospect} onlookers={[]} on.present={on.present()}>
    <Warning prospect={prospect}/>
    <Hopes item={item} receiver={prospect}/>
    <Clash prospect={prospect}/>
  </Offer>
}

view Warning(prospect: Prospect) {
  loss = "the treasure and {prospect.cost} credit"

  match prospect.advice {
    :safe => <p class="advice note good">"They have never owned or seen it."</p>
    :unsure => <p class="advice note doubtful">
      "Its history has gaps. If they know it, you lose {loss}."
    </p>
    :owned_it => <p class="advice note bad">"They have owned it. You would lose {loss}."</p>
    :saw_it => <p class="advice note bad">"They have seen it. You would lose {loss}."</p>
  }
}

// Only a present that puts a host in your debt can keep you from its celebration.
view Clash(prospect: Prospect) {
  if prospect.advice.is_sure_to_offend() or prospect.hoped?.mood != :pleased { return }

  celebration = celebrations.at_stake(state.game, prospect.court) else return

  <p class="clash note doubtful">
    "If you give it now, you can’t attend their {celebration.occasion.name} in "
    "{words.month_name(celebration.month)}, since they will still owe you an answer."
  </p>
}

view PrivateOutcome(item: Treasure, reception: Reception) {
  due = state.game.month + reception.court.delay

  <p
    role="status"
    class="note outcome"
    class.bad={reception.mood == :offended}
    class.good={reception.mood != :offended}
  >
    <b>"{words.signed(reception.credit)} credit. "</b>
    match reception.mood {
      :pleased => "They will answer the {item.name()} {words.when_answered(due)}."
      :satisfied => "The {item.name()} answers their present, and you are even."
      :offended => "They remember the {item.name()}. They keep it, and send nothing back."
    }
  </p>
  <Leavetaking item={item}/>
}
