// The signs of a treaty on the square, drawn in a house's plot.
import ../rules/courts { Court }
import ./crest { color }

// Your flagpole flies a pennant for each court that has signed.
pub view Flagpole(allies: [Court]) {
  <g class="inked">
    <path d="M131 131V14h3v117z" fill="#f6f1e6"/>
    <circle cx="132.5" cy="12" r="3.5" fill="#e6bb58"/>
    for i, court in allies key court {
      <path class="pennant" d="M134 {18 + i * 13}l34 6-34 6z" fill={color(:court(court))}/>
    }
  </g>
}

// A court that has signed hangs out your colors.
pub view Bunting() {
  <g class="inked bunting">
    for i in 0..8 {
      <path
        d="M{16 + i * 12} 95h12l-6 10z"
        fill={if i % 2 == 0 { color(:you) } else { "#f3d48a" }}
      />
    }
  </g>
}
