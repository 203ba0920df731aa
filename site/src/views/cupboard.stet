// The shelves that your treasures stand on.
import ../art/treasure_art { TreasureArt }
import ../rules/secretary
import ../rules/treasure { Treasure, TreasureId }
import ../state

pub view Cupboard() {
  <section id="cupboard" aria-label="Your cupboard">
    <h2>"Your cupboard"</h2>
    <OwnShelf/>
  </section>
}

pub view OwnShelf() {
  <Shelf
    items={state.game.cupboard()}
    picked={state.picked?.id}
    on.pick={state.toggle_pick(value)}
  />
}

pub view Shelf(items: [Treasure], picked: TreasureId?, on.pick: TreasureId) {
  <div class="shelf">
    if items.is_empty() { <p>"Nothing here but dust."</p> }
    for item in items {
      <button
        type="button"
        class="plain piece"
        aria-label={item.name()}
        aria-description="Worth {item.worth()}"
        aria-pressed={item.id == picked}
        on.click={on.pick(item.id)}
      >
        <span class="figure"><TreasureArt item={item}/></span>
        <span class="label">
          if secretary.has_gaps(item) {
            <span class="doubt" data-tip="Its history has gaps">"?"</span>
          }
          <span class="ticket">"{item.name()} " <b>"{item.worth()}"</b></span>
        </span>
      </button>
    }
  </div>
}
