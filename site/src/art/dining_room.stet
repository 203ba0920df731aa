// Your dining room, with the guests gathered round the centerpiece.
import ../rules/courts { Court }
import ../rules/treasure { Treasure }
import ./crest { Shield }
import ./envoy { Envoy }
import ./treasure_art { TreasureArt }

// Each guest's place along the table, and whether they face left (1) or right (-1).
const seats = [(44, -1), (170, 1), (208, 1)]

pub view DiningRoom(guests: [Court], centerpiece: Treasure?, is_served: Bool) {
  <svg class="inked" viewBox="0 0 240 180" aria-hidden="true" style.border-radius="4px">
    <g stroke="none">
      <path d="M0 0h240v180H0z" fill="#c9a98a"/>
      for x in 0..240 by 24 { <path d="M{x} 0h10v160h-10z" fill="#8c233218"/> }
      <circle cx="120" cy="92" r="70" fill="#ffe9a866"/>
      <path d="M0 160h240v20H0z" fill="#80502f"/>
    </g>
    <g transform="translate(112 10) rotate(9)"><Shield holder={:you}/></g>
    for seat, guest in guests key guest {
      (x, facing) = seats[seat]
      <g transform="translate({x} 160) scale({facing} 1)">
        <Envoy court={guest} bow={if is_served { 18 } else { 0 }}/>
      </g>
    }
    <path fill="#5d3620" d="M24 160h8v14h-8zM208 160h8v14h-8z"/>
    <path
      fill="#fffaf0"
      d="M12 122h216l8 10v30q-29 8-58 0-29 8-58 0-29 8-58 0-29 8-58 0v-30zM4 132h232"
    />
    <path fill="#e7d9bd" stroke-dasharray="2 3" d="M60 141l17 2-1 13-17-2z"/>
    for x in [80, 146] {
      <path fill="#fffaf0" d="M{x - 2} 104h4v20h4v3h-12v-3h4z"/>
      <path fill="#ffb52e" stroke="none" d="M{x} 91q7 10 0 12-7-2 0-12z"/>
    }
    if centerpiece is some(item) {
      <svg x="85" y="73" width="57" height="55"><TreasureArt item={item}/></svg>
    }
  </svg>
}
