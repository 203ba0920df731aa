// The houses on the square. Each is drawn in a plot 180 wide and 140 high, with the ground at 128.
import ../rules/courts { Holder }
import ./crest { Shield, color }

table wall_color(holder: Holder) -> Literal {
  :you               => "#d9cbb0"
  :dealer            => "#dcc08e"
  :court(:aurelle)   => "#fbe9dd"
  :court(:borovia)   => "#f4e7c0"
  :court(:dunmarrow) => "#c3c4b4"
  :court(:hochstolz) => "#e6e4de"
  :court(:kinsai)    => "#f7ecd2"
  :court(:serenza)   => "#f3c4a6"
  :court(:tulpen)    => "#bd6a4c"
  :court(:zaffara)   => "#fbf3df"
}

pub view House(holder: Holder, is_shabby: Bool = false) {
  <g class="inked" style.color={color(holder)} fill={wall_color(holder)}>
    <path class="trees" d="M104 128c-12-30 6-46 18-40 2-30 38-32 40-6 20-2 22 26 16 46z"/>
    <path class="pavement" d="M-2 128h184v14H-2z"/>
    <path d="M16 66h96v62H16z"/>
    <Roof holder={holder}/>
    for x in [25, 89] {
      for y in [76, 103] {
        <path class="window" d="M{x} {y + 17}v-11a7 7 0 0 1 14 0v11zm7 0v-18m-7 9h14"/>
      }
    }
    <path class="livery" d="M54 128v-18a10 10 0 0 1 20 0v18zM64 100v28"/>
    <path class="stone" d="M49 127h30v4H49z"/>
    <g transform="translate(54 73)"><Shield holder={holder}/></g>
    if is_shabby { <Disrepair/> }
    if holder == :dealer { <Awning/> }
  </g>
}

view Roof(holder: Holder) {
  match holder {
    :you => {
      <path class="tiles" d="M88 52l2-26 11 1-2 32z"/>
      <path class="slate" d="M10 68l20-30q34 9 66 2l22 28z"/>
      <path class="plank" d="M42 48l15 2-1 11-16-2z"/>
      <path class="livery" d="M31 38l-3-26 22 2-6 5 7 5-21 1"/>
    }
    :dealer => {
      <path class="tiles" d="M9 68l55-38 55 38z"/>
      <circle class="window" cx="64" cy="53" r="7"/>
      <path fill="#26262e" d="M50 16l6-2q5-6 9 2l8 5 14 1-16 5q-14 4-15-9z"/>
      <path fill="#fff" stroke="none" d="M59 20l11 5q-9 3-11-5z"/>
    }
    :court(:aurelle) => {
      <path class="slate" d="M12 66l10-26h84l10 26z"/>
      <path class="livery" d="M42 66q0-32 12-40h20q12 8 12 40z"/>
      <path class="gilt" d="M52 26l-2-11 8 5 6-10 6 10 8-5-2 11zM11 64h106v4H11z"/>
      for x in [30, 64, 98] { <ellipse class="window" cx={x} cy="52" rx="5" ry="6"/> }
    }
    :court(:borovia) => {
      <path d="M20 66V54h18v12zM90 66V54h18v12zM51 66V44h26v22z"/>
      <path class="livery" d="M51 45C32 28 58 22 64 7c6 15 32 21 13 38z"/>
      <path
        class="gilt"
        d="M20 55C8 44 25 39 29 28c4 11 21 16 9 27zM90 55C78 44 95 39 99 28c4 11 21 16 9 27zM61 45q-6-16 3-34 9 18 3 34z"
      />
      <path class="window" d="M60 62v-8a4 4 0 0 1 8 0v8z"/>
    }
    :court(:dunmarrow) => {
      <path d="M44 66V52h9v6h7v-6h9v6h7v-6h9v6h7v-6h9v6h6v-6h8v14zM13 68V40h32v28z"/>
      <path class="livery" d="M9 40L29 7l20 33zM96 52V24l20 6-20 6"/>
      <path class="window" d="M26 61V48h6v13z"/>
      <path d="M43 98h8M78 94h7M80 118h6M43 112h6"/>
    }
    :court(:hochstolz) => {
      <path d="M49 56V34h30v22z"/>
      <path class="livery" d="M46 34a18 17 0 0 1 36 0zM9 68l55-25 55 25z"/>
      <path class="gilt" d="M61 17l3-14 3 14zM40 63l24-11 24 11z"/>
      <path class="stone" d="M43 68h6v60h-6zM79 68h6v60h-6zM14 68h6v60h-6zM108 68h6v60h-6z"/>
    }
    :court(:kinsai) => {
      <path d="M38 54V36h52v18z"/>
      <path
        class="livery"
        d="M4 60q18 4 30-9h60q12 13 30 9-4 10-14 10H18q-10 0-14-10zM22 30q22 2 32-13h20q10 15 32 13-4 9-12 9H34q-8 0-12-9zM43 70h5v58h-5zM80 70h5v58h-5z"
      />
      <path class="gilt" d="M50 12l6 2h5l3-9 3 9h5l6-2-3 6H53zM52 42h24v6H52z"/>
    }
    :court(:serenza) => {
      <path d="M88 66V28h22v38z"/>
      <path class="livery" d="M85 28L99 4l14 24z"/>
      <path class="tiles" d="M10 52l12-11h66v11z"/>
      <path class="stone" d="M16 52h72v16H16z"/>
      for x in [22, 35, 48, 61, 74] { <path class="livery" d="M{x} 68v-7l4-5 4 5v7z"/> }
      <path class="window" d="M94 48V38a5 5 0 0 1 10 0v10z"/>
    }
    :court(:tulpen) => {
      <path d="M16 66V55h12V44h12V33h12V20h24v13h12v11h12v11h12v11z"/>
      <path class="stone" d="M50 20a14 11 0 0 1 28 0zM14 64h100v4H14z"/>
      <path class="livery" d="M49 40h30v17H49z"/>
      <path class="window" d="M57 40h14v17H57zM64 40v17"/>
    }
    :court(:zaffara) => {
      <path d="M14 66V30h10v36zM104 66V30h10v36z"/>
      <path
        class="livery"
        d="M38 60C26 36 52 28 64 17c12 11 38 19 26 43zM13 30l6-16 6 16zM103 30l6-16 6 16z"
      />
      <path class="gilt" d="M35 59h58v7H35zM11 42h16v4H11zM101 42h16v4h-16zM64 17l-3-6 3-7 3 7z"/>
    }
  }
}

view Disrepair() {
  <path class="plank" d="M86 78l21 9-2 4-21-9zM85 88l20-10 2 4-20 10z"/>
  <path fill="none" d="M46 68l-3 10 5 6-4 9M82 128l2-9-4-6"/>
}

view Awning() {
  for stripe in 0..8 {
    <path
      d="M{12 + stripe * 13} 98h13v9a6.5 5 0 0 1-13 0z"
      fill={if stripe % 2 == 0 { "#3f6d5e" } else { "#faf3e1" }}
    />
  }
}
