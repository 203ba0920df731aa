// A court's envoy, who stands at the origin, faces left and bows from the hip.
import ../rules/courts { Court }
import ./crest { color }

table skin(court: Court) -> Literal {
  :aurelle or :borovia or :hochstolz => "#f7d7bf"
  :dunmarrow or :kinsai              => "#edc39c"
  :serenza or :zaffara               => "#c98f62"
  :tulpen                            => "#96613f"
}

pub view Envoy(court: Court, bow: Int) {
  wears_gown = court is :aurelle | :kinsai | :serenza | :tulpen

  <g class="envoy inked" style.color={color(:court(court))}>
    if wears_gown {
      <path class="livery" d="M-8-44C-20-34-22-14-22 0h46C24-16 22-36 8-44z"/>
      <path class="linen" d="M-6-40Q-16-24-15 0H-1Q-4-20-6-40z"/>
    } else {
      <path class="linen" d="M-8-44l2 40h5l2-28 2 28h5l1-40z"/>
      <path class="leather" d="M-7-18h7V0h-15q0-4 8-5zM2-18h7V0H-4q0-4 6-5z"/>
      <path class="livery" d="M-9-44H9l9 24Q0-20-9-38z"/>
    }
    <circle class="livery" cy="-43" r="9"/>
    <g transform="translate(0 -43)">
      <g class="torso" style.rotate="{-bow}deg">
        <path class="livery" d="M-9 0c-5-14-4-26 3-31H6c6 6 6 18 3 31z"/>
        <path class="gilt" d="M5-31l4 5-18 22-2-7z"/>
        <path class="linen" d="M-8-34H7v4H-3l-8 9z"/>
        <g fill={skin(court)}>
          <path d="M-9-46a10 10 0 1 1 0 7l-5-1z"/>
          <path class="livery" d="M0-26q8-3 8 5L6-9l-17 1v-7l10-1z"/>
          <circle cx="-13" cy="-12" r="3.5"/>
        </g>
        <Face is_cold={bow < 0}/>
        <g transform="translate(0 -48)"><Headgear court={court}/></g>
      </g>
    </g>
  </g>
}

view Face(is_cold: Bool) {
  <circle cx="-1" cy="-39" r="2.4" fill="#e2605a77" stroke="none"/>
  <path
    class="features"
    d={if is_cold { "M-7-43l4-1.5M-8-36q2-2 4 1" } else { "M-6.5-44q1.5 2 3 0M-8-37q2 2 4-.5" }}
  />
}

view Headgear(court: Court) {
  match court {
    :aurelle => {
      <path class="livery" d="M4-22q6-16 18-12-4 10-14 15z"/>
      <path
        class="linen"
        d="M-9 0q-7-6-1-11-4-8 4-11 6-8 12-1 9 2 6 11 7 5 2 12 4 10-4 13-6-2-6-12z"
      />
    }
    :borovia => {
      <path fill="#8a5a3a" d="M-10 10q8 3 14-5 8 14-11 24-5-9-3-19z"/>
      <path fill="#55423a" d="M-12 1q-4-12-1-20 13-5 26 0 3 8-1 20z"/>
      <circle class="gilt" cx="-7" cy="-8" r="3"/>
    }
    :dunmarrow => {
      <path fill="#d06a2c" d="M2 0h9q2 14-10 15z"/>
      <path class="livery" d="M-10 0q-12-8 8-11 24 0 13 12z"/>
      <circle fill="#c53a2b" cy="-13" r="3.5"/>
    }
    :hochstolz => {
      <path class="gilt" d="M-3-11l3-15 3 15z"/>
      <path class="leather" d="M-16 2l5-4c0-15 22-15 22 0l3 7-10-4z"/>
      <path class="linen" d="M-10 9q6 1 11-4 0 10-11 7-7 1-8-5z"/>
    }
    :kinsai => {
      <path class="gilt" d="M-6-18l28 6-1 2-28-6z"/>
      <path class="leather" d="M-10 0q2-8 10-7c-4-14 18-14 12 1q4 10-3 16Q2 6 2 0z"/>
      <circle class="livery" cx="11" cy="-5" r="3.5"/>
    }
    :serenza => {
      <path fill="#5a3320" d="M2 0h9q8 14 2 22Q2 16 2 0z"/>
      <path class="linen" d="M4-9q4-14 18-11-2 9-12 13z"/>
      <path class="leather" d="M-19-7l9 1q10-11 20 0l9-1q-4 8-19 8t-19-8z"/>
    }
    :tulpen => <path class="linen" d="M-11 0Q-7-14 6-19q8 12 6 22l8-1Q14 14 3 10L1 0z"/>
    :zaffara => {
      <path class="leather" d="M-9 14q9 1 13-8 5 10-12 17z"/>
      <path class="linen" d="M-10 1C-24-12-6-21 2-19 20-17 20-2 10 4zM-10 0Q2-4 10-16"/>
      <path class="livery" d="M-8-8q-8-12-1-22 6 10 1 22z"/>
      <circle class="gilt" cx="-8" cy="-7" r="3"/>
    }
  }
}
