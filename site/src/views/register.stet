// Every treasure that has passed through your hands.
import fields
import extra/data_table { column }
import ../rules/game { Game }
import ../rules/secretary
import ../rules/treasure { TreasureId }
import ../state
import ../words
import ./history { History }
import ./portrait { Portrait }
import ./room { Room }

// One of a treasure's stays with you. One that came back has an entry for each.
data Entry { id: TreasureId, stay: Int, name: Text, month: Int, from: Text, to: Text }

pub Entry is fields.Fields

fn entries(game: Game) -> List<Entry> {
  var found = List<Entry>()
  for item in game.treasures.items {
    for at, stay in item.history.stays {
      if stay.holder != :you { continue }
      from = if stay.giver is some(giver) { words.holder_name(giver) } else { "The Minister" }
      to = if item.history.stays.get(at + 1) is some(next) {
        words.holder_name(next.holder)
      } else {
        "Still yours"
      }

      found.push(Entry {
        id: item.id,
        stay: at,
        name: item.name(),
        month: max(stay.since, 1),
        from,
        to,
      })
    }
  }

  found
}

pub view Register() {
  var opened: TreasureId? = none
  live columns = [
    column("name", "Treasure"),
    column("month", "Received"),
    column("from", "From", cell_class: "wrap"),
    column("to", "To", cell_class: "wrap"),
  ]
  live table = data_table.table(
    entries(state.game),
    entry => "{entry.id}-{entry.stay}",
    @columns,
    default_sort: "-month",
    is_paged: false,
  )

  <Room title="The gift register">
    <div class="register">
      <data_table.Table table={@table} label="Gifts" style.max-height="60dvh">
        view cell(entry, field) {
          match field {
            "name" => <button type="button" class="link" on.click={@opened = entry.id}>
              {entry.name}
            </button>
            "month" => "{words.date(entry.month)}"
            else => "{@table.cell_text(entry, field)}"
          }
        }
      </data_table.Table>
      <div class="stack">
        if @opened is some(id) {
          item = state.game.treasure(id)
          <Portrait item={item}/>
          <History item={if state.game.is_over() { secretary.in_hindsight(item) } else { item }}/>
        } else {
          <p class="muted">"Choose a treasure to see where it has been."</p>
        }
      </div>
    </div>
  </Room>
}
