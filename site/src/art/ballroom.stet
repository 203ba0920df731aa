// A celebration: the guests on the left, the host on the right, and the presents on a table
// between.
import ../rules/calendar { Occasion }
import ../rules/courts { Court, Holder }
import ../rules/treasure { Treasure }
import ./crest { Shield, color }
import ./envoy { Envoy }
import ./treasure_art { TreasureArt }

pub data Guest { key court: Court, bow: Int, present: Treasure? }

pub view Ballroom(
  occasion: Occasion,
  host: Court,
  host_bow: Int,
  guests: [Guest],
  your_present: Treasure?,
  is_toast: Bool,
) {
  livery = color(:court(host))

  <svg class="ballroom inked" viewBox="0 0 324 190" aria-hidden="true">
    <g stroke="none">
      <path d="M0 0h324v190H0z" fill="#f7ecd2"/>
      <path d="M0 0h324v160H0zM106 160h148V84a74 58 0 0 0-148 0z" fill={livery} opacity=".2"/>
      <path d="M0 160h324v30H0z" fill="#c9a878"/>
    </g>
    <path fill="none" d="M0 4h324"/>
    for i in 0..18 {
      <path d="M{i * 18} 4h18l-9 15z" fill={if i % 2 == 0 { livery } else { "#f3d48a" }}/>
    }
    <g transform="translate(180 48)"><Emblem occasion={occasion}/></g>
    <path fill="#5d3620" d="M108 166h7v14h-7zM245 166h7v14h-7z"/>
    <path fill="#fffaf0" d="M104 124h152l6 10v32q-27 8-55 0-27 8-54 0-28 8-55 0v-32zM98 134h164"/>
    for seat, guest in guests {
      <Setting x={101 + seat * 53} giver={:court(guest.court)} present={guest.present}/>
    }
    <Setting x={207} giver={:you} present={your_present}/>
    <g transform="translate(296 180)"><Envoy court={host} bow={host_bow}/></g>
    for seat, guest in guests {
      <g transform="translate({32 + seat * 38} 180) scale(-1 1)">
        <Envoy court={guest.court} bow={guest.bow}/>
      </g>
    }
    if is_toast { <Confetti/> }
  </svg>
}

// One giver's place on the table.
view Setting(x: Int, giver: Holder, present: Treasure?) {
  <g transform="translate({x + 16} 139)"><Shield holder={giver}/></g>
  if present is some(item) {
    <svg x={x} y="81" width="52" height="50"><TreasureArt item={item}/></svg>
  }
}

view Emblem(occasion: Occasion) {
  match occasion {
    :christening => {
      <path fill="none" stroke-width="3" stroke="#96623a" d="M-18 12q18 10 36 0M-9 6v9M9 6v9"/>
      <circle cx="-2" cy="-7" r="5" fill="#edc39c"/>
      <path fill="#fffaf0" d="M-19-5h38q-2 14-19 14t-19-14zq0-13 14-13l-3 13"/>
    }
    :wedding => {
      for x in [-8, 8] {
        <circle cx={x} r="12" fill="none" stroke-width="6"/>
        <circle cx={x} r="12" fill="none" stroke-width="3.4" stroke="#e6bb58"/>
      }
    }
    :jubilee => {
      <path fill="#e6bb58" d="M-16 12l-5-22 12 10 9-16 9 16 12-10-5 22z"/>
      <circle cy="4" r="3" fill="#ee3f62"/>
    }
  }
}

view Confetti() {
  <g class="confetti" stroke="none">
    for i in 0..36 {
      <path
        d="M-3-1.5h6v3h-6z"
        transform="translate({6 + i * 9} {26 + i * i * 7 % 53}) rotate({i * 47})"
        fill={match i % 3 {
          0 => "#ee3f62"
          1 => "#e6bb58"
          else => "#14877f"
        }}
      />
    }
  </g>
}
