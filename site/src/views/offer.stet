// What would come of giving a treasure to a court, as far as you can know.
import ../rules/answers
import ../rules/celebrations
import ../rules/courts { Court }
import ../rules/game { comes_in_time }
import ../rules/gifts { Reception }
import ../rules/secretary
import ../rules/shop
import ../rules/treasure { Opinion, Treasure }
import ../state
import ../words
import ./dossier { Expense, Repair }
import ./history { History, Inquiry }

pub view Offer(court: Court, item: Treasure, on.present) {
  hoped = some(gifts.hoped_reception(state.game, item.id, court)) catch _ { none }
  advice = secretary.advice(item, court)
  will_offend = advice is :owned_it | :saw_it

  <Appraisal court={court} item={item}/>
  <Warning court={court} item={item}/>
  if hoped is some(reception) {
    if not will_offend {
      <Forecast court={court} item={item} reception={reception}/>
      if reception.mood == :pleased
          and celebrations.at_stake(state.game, court) is some(celebration) {
        <p class="clash note doubtful">
          "If you give it now, you can’t attend their {celebration.occasion.name} in "
          "{words.month_name(celebration.month)}, since they will still owe you an answer."
        </p>
      }
    }
  } else {
    <p class="forecast">"It isn’t fine enough to answer their present."</p>
  }
  <div class="row">
    <button
      type="button"
      class={if will_offend { "danger" } else { "primary" }}
      disabled={hoped is none}
      on.click={on.present()}
    >
      match advice {
        :safe => "Present it"
        :unsure => "Risk it"
        :owned_it | :saw_it => "Give offense"
      }
    </button>
    if not will_offend { <Improvements court={court} item={item}/> }
  </div>
  <h3>"Its history"</h3>
  <Inquiry item={item}/>
  <History item={item}/>
}

// These keep their places once they're done, so that a double click never lands on another button.
pub view Improvements(court: Court, item: Treasure) {
  engraved = Treasure { ..item, engraved_for: court }

  <span class="end row">
    <Repair item={item}/>
    if item == engraved {
      <button type="button" disabled>"Engraved with their arms"</button>
    } else {
      <Expense
        verb="Engrave their arms"
        price={shop.engraving_price(item)}
        aria-describedby="if-engraved"
        on.pay={state.play(:engrave(item.id, court))}
      />
    }
  </span>
  if item != engraved {
    <p id="if-engraved">
      "Engraved, they would value it at " <b>"{engraved.esteem(court)}"</b> "."
    </p>
  }
}

fn reason(opinion: Opinion, court: Court) -> Text {
  match opinion {
    :loved_form => "they love {court.form.plural}"
    :loved_material => "they love {court.material.name}"
    :own_arms => "it bears their arms"
    :scorned => "they scorn {court.scorns.name}"
    :rival_arms => "it bears a rival’s arms"
  }
}

pub view Appraisal(court: Court, item: Treasure) {
  reasons = item.opinions(court).map(it => "{reason(it, court)} ({words.signed(it.percent)}%)")

  <p class="appraisal">
    "They value the {item.name()} at " <b>"{item.esteem(court)}"</b>
    if reasons.is_empty() { ", its plain worth." } else { ", since {reasons.join(" and ")}." }
  </p>
}

view Warning(court: Court, item: Treasure) {
  loss = "the treasure and {gifts.offense_cost(state.game, court)} credit"

  match secretary.advice(item, court) {
    :safe => <p class="advice note good">"They have never owned or seen it."</p>
    :unsure => <p class="advice note doubtful">
      "Its history has gaps. If they know it, you lose {loss}."
    </p>
    :owned_it => <p class="advice note bad">"They have owned it. You would lose {loss}."</p>
    :saw_it => <p class="advice note bad">"They have seen it. You would lose {loss}."</p>
  }
}

pub view Forecast(court: Court, item: Treasure, reception: Reception) {
  due = state.game.month + court.delay
  aim = answers.aim(court, item.esteem(court))
  finer = answers.presents_for_you(state.game, court).filter(other => other.worth() > item.worth())

  <p class="forecast">
    <b>"{words.signed(reception.credit)} credit. "</b>
    if reception.mood == :satisfied {
      "It settles what you owe, so nothing comes back."
    } else if not comes_in_time(due) {
      "You will have sailed home before they answer."
    } else if finer.is_empty() {
      "They have nothing finer to send. Unless they find something by {words.month_name(due)}, "
      "you get the credit again instead of a present."
    } else if aim <= item.worth() {
      "In {words.month_name(due)} they send the next finer thing that they have."
    } else {
      "In {words.month_name(due)} they send something finer, as near to {aim} as they have."
    }
  </p>
}
