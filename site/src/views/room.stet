// The frame that every dialog shares.
import icons { Icon }
import widgets/dialog
import ../state

pub view Room(title: Str, children: view()) {
  <dialog.Dialog class="room" aria-label={title} on.close={state.leave()}>
    <header>
      <h2>{title}</h2>
      <span class="purse">"Purse: " <b>{state.game.purse.with_commas()}</b></span>
      <button type="button" class="ghost icon" aria-label="Close" on.click={state.leave()}>
        <Icon name={icons.x}/>
      </button>
    </header>
    children()
  </dialog.Dialog>
}
