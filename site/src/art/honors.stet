// The signs of a treaty or a celebration on the square, drawn in a house's plot.
import ../rules/courts { Court }
import ./crest { color }

// Your flagpole flies a pennant for each court that has signed.
pub view Flagpole(allies: [Court]) {
  <g class="inked">
    <path d="M131 131V14h3v117z" fill="#f6f1e6"/>
    <circle cx="132.5" cy="12" r="3.5" fill="#e6bb58"/>
    for i, court in allies key court {
      <path class="pennant" d="M134 {18 + i * 13}l34 6-34 6z" fill={color(:court(court))}/>
    }
  </g>
}

// A court that has signed hangs out your colors.
pub view Bunting() {
  <g class="inked bunting">
    for i in 0..8 {
      <path
        d="M{16 + i * 12} 95h12l-6 10z"
        fill={if i % 2 == 0 { color(:you) } else { "#f3d48a" }}
      />
    }
  </g>
}

// A host hangs out garlands and lanterns once its invitations have gone.
pub view Garlands() {
  <g class="inked garlands">
    <path fill="none" d="M16 67H8v8M112 67h8v8"/>
    for x in [8, 120] {
      <path fill="#ffb52e" d="M{x} 75c9 0 9 14 0 14s-9-14 0-14zv20"/>
    }
    <path fill="none" stroke="#3f8a4a" stroke-width="5" d="M16 67q16 14 32 0 16 9 32 0 16 14 32 0"/>
    for x in [16, 48, 80, 112] { <circle cx={x} cy="67" r="4.5" fill="#ee3f62"/> }
    for x in [32, 96] { <circle cx={x} cy="74" r="3" fill="#fffaf0"/> }
  </g>
}

pub view Fireworks() {
  <g class="fireworks" stroke-width="2.4" stroke-linecap="round">
    <g transform="translate(134 26)" stroke="#ee3f62"><Burst/></g>
    <g transform="translate(164 17) scale(.7)" stroke="#d9921a"><Burst/></g>
  </g>
}

view Burst() {
  for angle in 0..360 by 36 { <path d="M0 6v9M0 19v.1" transform="rotate({angle})"/> }
}
