// The parcels that cross the square as a month begins.
import ../art/crest { color }
import ../rules/courts { Holder }
import ../rules/news { News }
import ../state
import ./square { plots }

fn route(news: News) -> (Holder, Holder)? {
  match news {
    :answered(court, _, _) | :overture(court, _, _) => (Holder.court(court), Holder.you)
    :brought(guest, host, _, _, _) => (Holder.court(guest), Holder.court(host))
    :parcel(from, to, _) => (from, to)
    else => none
  }
}

// A house's front door, in percent of the square's width and height.
fn door(holder: Holder) -> (Int, Int) {
  plot = plots.find(holder) else panic("everyone has a house")
  (plot % 5 * 20 + 7, plot / 5 * 50 + 33)
}

pub view Couriers() {
  for i, (from, to) in state.game.latest_news().filter_map(route) key i {
    <svg
      class="parcel inked"
      class.for-you={to == :you}
      viewBox="0 0 30 30"
      aria-hidden="true"
      style.--from-x="{door(from).0}%"
      style.--from-y="{door(from).1}%"
      style.left="{door(to).0}%"
      style.top="{door(to).1}%"
      style.animation-delay="{i * 140}ms"
    >
      <path d="M3 10h24v18H3z" fill={color(from)}/>
      <path d="M12.5 10h5v18h-5zM15 10C2 8 8-4 15 10 22-4 28 8 15 10z" fill="#f3d48a"/>
    </svg>
  }
}
