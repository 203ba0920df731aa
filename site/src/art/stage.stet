// A court's audience chamber, with its envoy and a pedestal for your present.
import ../rules/courts { Court }
import ../rules/treasure { Treasure }
import ./crest { Shield, color }
import ./envoy { Envoy }
import ./treasure_art { TreasureArt }

pub type Gesture = still | thanking | fuming

pub view Stage(court: Court, bow: Int, gesture: Gesture, present: Treasure?) {
  <svg
    class="inked is-{gesture.name}"
    viewBox="0 0 240 180"
    aria-hidden="true"
    style.display="block"
  >
    <g stroke="none" fill={color(:court(court))}>
      <path d="M0 0h240v180H0z" fill="#f7ecd2"/>
      <path d="M0 0h240v150H0zM60 150h120V72a60 54 0 0 0-120 0z" opacity=".2"/>
      <path d="M0 150h240v30H0z" fill="#c9a878"/>
      <path d="M40 156h160l14 19H26z" opacity=".55"/>
    </g>
    <path
      fill={color(:court(court))}
      d="M-2 0h38Q34 60 8 92q10 30 8 60H-2zM204 0h38v152h-18q-2-30 8-60Q206 60 204 0zM-2-2h244v8q-32 18-62 0-30 18-60 0-30 18-60 0Q30 24-2 6z"
    />
    <g transform="translate(110 3)"><Shield holder={:court(court)}/></g>
    <path fill="#f6f1e6" d="M50 128h26v34H50zM42 122h42v6H42zM44 162h38v6H44zM58 133v24M68 133v24"/>
    if present is some(item) {
      <svg x="28" y="56" width="70" height="68"><TreasureArt item={item}/></svg>
    }
    <g transform="translate(178 169) scale(1.12)"><Envoy court={court} bow={bow}/></g>
  </svg>
}
