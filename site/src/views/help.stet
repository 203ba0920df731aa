// The rules, in the secretary's words.
import ../rules/calendar { months_of_notice }
import ../rules/game { last_month, treaties_wanted }
import ../rules/overtures { months_to_answer }
import ../rules/treasure { Opinion }
import ./room { Room }

pub view Help() {
  <Room title="Notes from your secretary">
    <div class="notes">
      <Topic title="The task">
        "Sign {treaties_wanted} treaties in {last_month} months, or all eight if you want a statue. "
        "Presents and dinners earn credit, and the more you have, the deeper an envoy bows. "
        "At the deepest bow, call on them and spend it on a treaty."
      </Topic>
      <Topic title="Presents">
        "Pick a treasure, and then an embassy. After its delay, the court sends back something finer "
        "from its own shelves. The more it liked yours, and the prouder it is, the higher it aims. "
        "If it has nothing finer, it pays you the credit a second time instead."
      </Topic>
      <Topic title="Being found out">
        "Give a court something that it has owned or seen, and it keeps the thing, sends nothing, "
        "and takes back half of your credit and more. A question mark means that a history has gaps. "
        "I can trace one treasure a month. Otherwise, read the gossip, or take your chances. "
        "Beside each gap, I quote every parcel and dinner whose words would fit, so a line may be "
        "about another treasure. That’s free, but it’s only gossip, and my advice takes no notice of it."
      </Topic>
      <Topic title="Their presents">
        "Courts also send presents unasked. You have {months_to_answer} months, counting the first, "
        "to answer one with something that they value above its worth. That earns double credit, but "
        "nothing comes back. Silence costs credit."
      </Topic>
      <Topic title="Money">
        "You have none. Sell a treasure or earn a toast to raise some, until your treaties begin to pay. "
        "Repairs restore a treasure’s worth, and engraving a court’s arms adds "
        "{Opinion.own_arms.percent}% in its eyes. A bargain from Magpie’s shop starts another chain of gifts."
      </Topic>
      <Topic title="Dinners">
        "A dinner earns credit without parting with anything, but each guest will remember the "
        "centerpiece. So invite those who know it already, and above all the court that gave it to you."
      </Topic>
      <Topic title="Celebrations">
        "Five courts will celebrate, and each invites you and two others {months_of_notice} months ahead. "
        "In that month you may attend once, with one treasure, unless the host owes you an answer. "
        "The host takes it as any present. Each guest gives credit too, or takes offense if it has "
        "owned or seen it, and will remember it either way. Staying away costs nothing."
      </Topic>
      <Topic title="The toast">
        "The guests bring presents too, and the post names them. If yours offends nobody, and the host "
        "values it at the standard or more and above each of theirs, you’re the toast of the evening. "
        "The host adds a third of its treaty’s price in credit, and pays half the standard in crowns."
      </Topic>
    </div>
  </Room>
}

view Topic(title: Str, children: view()) {
  <section><h3>{title}</h3><p>children()</p></section>
}
