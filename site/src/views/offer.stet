// Offering a present, as it's done both in an audience and at a celebration.
import ../rules/answers
import ../rules/courts { Court }
import ../rules/game { comes_in_time }
import ../rules/gifts { Prospect, Reception }
import ../rules/shop
import ../rules/treasure { Opinion, Treasure }
import ../state
import ../words
import ./expenses { Expense, Repair }
import ./history { History, Inquiry }

// The button warns of any court that's there. But improvements are for the receiver's eyes, so only
// its own offense rules them out. The children are what this room foretells.
pub view Offer(
  item: Treasure,
  receiver: Prospect,
  onlookers: [Prospect],
  children: view(),
  on.present,
) {
  everyone = [receiver] + onlookers
  will_offend = everyone.any(it => it.advice.is_sure_to_offend())
  is_safe = everyone.all(it => it.advice == :safe)

  <Appraisal court={receiver.court} item={item}/>
  children()
  <div class="row">
    <button
      type="button"
      class={if will_offend { "danger" } else { "primary" }}
      disabled={receiver.hoped is none}
      on.click={on.present()}
    >
      if will_offend { "Give offense" } else if is_safe { "Present it" } else { "Risk it" }
    </button>
    if not receiver.advice.is_sure_to_offend() {
      <Improvements court={receiver.court} item={item}/>
    }
  </div>
  <h3>"Its history"</h3>
  <Inquiry item={item}/>
  <History item={item}/>
}

// What you can hope for from the receiver. If it would refuse the present, `names_the_debt` adds
// what you have to beat, for a room that says so nowhere else.
pub view Hopes(item: Treasure, receiver: Prospect, names_the_debt: Bool = false) {
  if receiver.hoped is some(reception) {
    if not receiver.advice.is_sure_to_offend() { <Returns item={item} reception={reception}/> }
  } else if state.game.relation(receiver.court).exchange is :you_owe(debt) {
    <p class="forecast">
      "It isn’t fine enough to answer their present."
      if names_the_debt { " You have to beat {debt.worth}." }
    </p>
  }
}

// What either room ends with, once the present has been given.
pub view Leavetaking(item: Treasure) {
  <button type="button" class="primary" autofocus on.click={state.leave()}>
    "Take your leave"
  </button>
  <h3>"Its history"</h3>
  <History item={item}/>
}

// These keep their places once they're done, so that a double click never lands on another button.
view Improvements(court: Court, item: Treasure) {
  engraved = Treasure { ..item, engraved_for: court }

  <span class="end row">
    <Repair item={item}/>
    if item == engraved {
      <button type="button" disabled>"Engraved with their arms"</button>
    } else {
      <Expense
        verb="Engrave their arms"
        price={shop.engraving_price(item)}
        aria-describedby="if-engraved"
        on.pay={state.play(:engrave(item.id, court))}
      />
    }
  </span>
  if item != engraved {
    <p id="if-engraved">
      "Engraved, they would value it at " <b>"{engraved.esteem(court)}"</b> "."
    </p>
  }
}

fn reason(opinion: Opinion, court: Court) -> Text {
  match opinion {
    :loved_form => "they love {court.form.plural}"
    :loved_material => "they love {court.material.name}"
    :own_arms => "it bears their arms"
    :scorned => "they scorn {court.scorns.name}"
    :rival_arms => "it bears a rival’s arms"
  }
}

view Appraisal(court: Court, item: Treasure) {
  reasons = item.opinions(court).map(it => "{reason(it, court)} ({words.signed(it.percent)}%)")

  <p class="appraisal">
    "They value the {item.name()} at " <b>"{item.esteem(court)}"</b>
    if reasons.is_empty() { ", its plain worth." } else { ", since {reasons.join(" and ")}." }
  </p>
}

view Returns(item: Treasure, reception: Reception) {
  court = reception.court
  due = state.game.month + court.delay
  aim = answers.aim(court, item.esteem(court))
  finer = answers.presents_for_you(state.game, court).filter(other => other.worth() > item.worth())

  <p class="forecast">
    <b>"{words.signed(reception.credit)} credit. "</b>
    if reception.mood == :satisfied {
      "It settles what you owe, so nothing comes back."
    } else if not comes_in_time(due) {
      "You will have sailed home before they answer."
    } else if finer.is_empty() {
      "They have nothing finer to send. Unless they find something by {words.month_name(due)}, "
      "you get the credit again instead of a present."
    } else if aim <= item.worth() {
      "In {words.month_name(due)} they send the next finer thing that they have."
    } else {
      "In {words.month_name(due)} they send something finer, as near to {aim} as they have."
    }
  </p>
}
