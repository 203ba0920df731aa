// A celebration, where a present is given in public.
import fields
import extra/data_table { column }
import ../art/ballroom { Ballroom, Guest }
import ../art/crest { Crest }
import ../rules/calendar { Celebration }
import ../rules/celebrations { Attendance, Forecast }
import ../rules/courts { Court }
import ../rules/gifts { Prospect }
import ../rules/guests
import ../rules/secretary { Advice }
import ../rules/treasure { Treasure }
import ../rules/treaties { cold_bow }
import ../state
import ../voices { voice }
import ../words { country }
import ./cupboard { OwnShelf }
import ./offer { Hopes, Leavetaking, Offer }
import ./room { Room }

pub view Party(celebration: Celebration) {
  attendance = state.game.attendance(celebration.month)

  <Room title={words.title(celebration)}>
    <div class="two-sides">
      <Scene celebration={celebration} attendance={attendance}/>
      <div class="stack">
        if attendance is some(evening) {
          <PublicOutcome celebration={celebration} attendance={evening}/>
        } else if state.game.relation(celebration.host).exchange is :they_owe(debt) {
          <p class="note barred">
            "You can’t attend while {country(celebration.host)} owes you an answer. It comes "
            "{words.when_answered(debt.due)}."
          </p>
        } else {
          <OwnShelf/>
          if state.picked is some(item) {
            <PublicOffer celebration={celebration} item={item}/>
          } else {
            <p class="muted">
              "You need a present from your cupboard. Staying away costs nothing."
            </p>
          }
        }
      </div>
    </div>
  </Room>
}

view Scene(celebration: Celebration, attendance: Attendance?) {
  company = celebration.guests.map(court => Guest {
    court,
    bow: bow(court, attendance),
    present: brought_by(court),
  })

  yours = if attendance is some(it) {
    some(state.game.treasure(it.present))
  } else if state.game.relation(celebration.host).exchange is :they_owe(_) {
    none
  } else {
    state.picked
  }

  <div id="scene" class="stack">
    <Ballroom
      occasion={celebration.occasion}
      host={celebration.host}
      host_bow={bow(celebration.host, attendance)}
      guests={company}
      your_present={yours}
      is_toast={attendance?.is_toast else false}
    />
    <ul class="presents">
      for guest in company {
        <li>
          if guest.present is some(item) {
            "{country(guest.court)}’s {item.name()} is valued at "
            <b>"{item.esteem(celebration.host)}"</b> "."
          } else {
            "{country(guest.court)} has come empty-handed."
          }
        </li>
      }
      <li>"The standard is " <b>"{celebration.standard}"</b> "."</li>
    </ul>
  </div>
}

fn brought_by(guest: Court) -> Treasure? {
  present = try guests.presents(state.game).first_where(it => it.guest == guest)
  state.game.treasure(present.id)
}

// The envoys stand upright until you've given your present.
fn bow(court: Court, attendance: Attendance?) -> Int {
  evening = attendance else return 0
  if evening.receptions.offended().has(court) { cold_bow } else { 20 }
}

view PublicOffer(celebration: Celebration, item: Treasure) {
  forecast = celebrations.forecast(state.game, celebration, item.id)

  <h3>"Your present to {country(celebration.host)}"</h3>
  <Offer
    item={item}
    receiver={forecast.host}
    onlookers={forecast.guests}
    on.present={await present(item)}
  >
    <Hopes item={item} receiver={forecast.host} names_the_debt={true}/>
    <Prospects prospects={forecast.everyone()}/>
    <ToastHopes celebration={celebration} forecast={forecast}/>
  </Offer>
}

view ToastHopes(celebration: Celebration, forecast: Forecast) {
  host = country(celebration.host)
  is_refused = forecast.host.hoped is none
  offended = forecast.everyone().filter(it => it.advice.is_sure_to_offend()).map(it => it.court)

  <p
    class="toast-hopes note"
    class.good={forecast.is_fine_enough and not is_refused and offended.is_empty()}
  >
    if not forecast.is_fine_enough {
      "It isn’t fine enough for the toast. {host} would have to value it at "
      "{celebrations.toast_mark(state.game, celebration)}."
    } else if is_refused {
      "It’s fine enough for the toast, but {host} won’t take it."
    } else if not offended.is_empty() {
      "It’s fine enough for the toast, but there will be none, since it will offend "
      "{words.countries(offended)}."
    } else {
      "It’s fine enough for the toast. If nobody is offended, you also get {prize(celebration)}."
    }
  </p>
}

fn present(item: Treasure) {
  state.play(:attend(item.id))
  await next_draw()
  Window.scroll_into_view("scene")  // On a phone, the envoys are far above the button.
}

fn prize(celebration: Celebration) -> Text {
  credit = celebrations.toast_credit(celebration)
  "{credit} credit with {country(celebration.host)}, and {words.crowns(celebrations.toast_crowns(celebration))}"
}

data Line { court: Text, advice: Advice, credit: Text, cost: Text }

pub Line is fields.Fields

fn line(prospect: Prospect) -> Line {
  credit = match prospect.hoped {
    none => "refused"
    some(_) if prospect.advice.is_sure_to_offend() => "none"
    some(hoped) => words.signed(hoped.credit)
  }

  Line {
    court: country(prospect.court),
    advice: prospect.advice,
    credit,
    cost: words.signed(-prospect.cost),
  }
}

view Prospects(prospects: [Prospect]) {
  live columns = [
    column("court", "Court", sortable: false),
    column("advice", "Secretary", sortable: false),
    column("credit", "Credit hoped for", sortable: false, numeric: true),
    column("cost", "If offended", sortable: false, numeric: true),
  ]
  live table = data_table.table(prospects.map(line), it => it.court, @columns)

  <div class="prospects">
    <data_table.Table table={@table} label="How each court may take it" cards={false}>
      view cell(entry, field) {
        if field == "advice" {
          <span class="tag is-{entry.advice.name}">{words.acquaintance(entry.advice)}</span>
        } else {
          "{@table.cell_text(entry, field)}"
        }
      }
    </data_table.Table>
  </div>
}

view PublicOutcome(celebration: Celebration, attendance: Attendance) {
  item = state.game.treasure(attendance.present)
  is_caught = not attendance.receptions.offended().is_empty()
  host = celebration.host

  <p role="status" class="note outcome" class.bad={is_caught} class.good={not is_caught}>
    if attendance.is_toast {
      <b>"You’re the toast of the evening! "</b> "That adds {prize(celebration)}. "
    } else if is_caught {
      <b>"You’re caught regifting. "</b>
    } else {
      <b>"All three are pleased, but there’s no toast. "</b>
    }
    match attendance.receptions.host.mood {
      :pleased => "{country(host)} will answer the {item.name()} {words.when_answered(celebration.month + host.delay)}."
      :satisfied => "The {item.name()} answers {country(host)}’s present, and you are even."
      :offended => "{country(host)} keeps the {item.name()}, and sends nothing back."
    }
  </p>
  <ul class="reactions">
    for reception in attendance.receptions.everyone() key reception.court {
      court = reception.court
      <li class.offended={reception.mood == :offended}>
        <Crest holder={:court(court)}/>
        <p>
          <b>
            "{country(court)} is {reception.mood.name}: {words.signed(reception.credit)} credit."
          </b>
          <q>
            if attendance.is_toast and court == host {
              {voice(host).toast}
            } else {
              {voices.remark_on(item, reception)}
            }
          </q>
        </p>
      </li>
    }
  </ul>
  <Leavetaking item={item}/>
}
