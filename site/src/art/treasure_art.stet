// A treasure's picture. Its jewels show its worth, and any damage or engraving shows too.
import ../rules/kinds { Form }
import ../rules/treasure { Treasure, form_of, material_of }
import ./crest { Shield }

// A treasure has a jewel for each of these worths that it reaches.
const jewel_worths = [45, 100, 170, 260, 380]

// The middle of the part that has room for jewels.
table belly(form: Form) -> (Int, Int) {
  :vase     => (50, 59)
  :clock    => (50, 71)
  :teapot   => (52, 64)
  :saber    => (60, 54)
  :fan      => (50, 43)
  :goblet   => (50, 34)
  :songbird => (47, 83)
  :elephant => (57, 49)
}

pub view TreasureArt(item: Treasure) {
  (x, y) = belly(form_of(item.id))
  jewels = jewel_worths.count(worth => item.full_worth >= worth)
  tilt = if form_of(item.id) == :saber { -38 } else { 0 }

  <svg
    class="treasure inked of-{material_of(item.id).name}"
    viewBox="0 0 100 96"
    aria-hidden="true"
  >
    <ellipse cx="50" cy="93" rx="32" ry="3" fill="#0003" stroke="none"/>
    <Shape form={form_of(item.id)}/>
    <g transform="translate({x} {y}) rotate({tilt})">
      for i in 0..jewels {
        <path class="jewel" d="M{i * 8 - (jewels - 1) * 4} -4.5l3.5 4.5-3.5 4.5-3.5-4.5z"/>
      }
      if item.condition != :perfect { <path class="chip" d="M9-12l8-1-2 8-3-3z"/> }
      if item.condition == :cracked {
        <path class="crack" d="M-3-15l-5 8 6 5-6 7 4 7M-2-2l8 4 2 6"/>
      }
    </g>
    if item.engraved_for is some(court) {
      <g class="arms" transform="translate(76 70)"><Shield holder={:court(court)}/></g>
    }
  </svg>
}

view Shape(form: Form) {
  match form {
    :vase => {
      <path class="wire" d="M42 22c-16-8-22 10-11 15M58 22c16-8 22 10 11 15"/>
      <path
        class="body"
        d="M38 10h24l-4 7v11c14 7 20 18 18 30-2 14-11 22-16 28H40c-5-6-14-14-16-28-2-12 4-23 18-30V17z"
      />
      <path
        class="pattern"
        d="M30 42q20 7 40 0M28 47q22 7 44 0M31 71q5 7 10 2 4 6 9 1 5 5 9-1 5 5 10-2M44 27h12"
      />
      <path class="trim" d="M35 7h30v5H35zM37 85h26l4 8H33z"/>
      <path class="shine" d="M35 38l6-5M29 55q0 5 2 9"/>
    }
    :clock => {
      <path class="wire" d="M26 50c-12 2-4 14-9 22s6 10 8 6M74 50c12 2 4 14 9 22s-6 10-8 6"/>
      <path class="body" d="M26 84V42a24 24 0 0 1 48 0v42z"/>
      <path class="trim" d="M20 82h60v7H20zM24 89h9v4h-9zM67 89h9v4h-9zM50 4l6 8-6 7-6-7z"/>
      <circle class="trim" cx="50" cy="42" r="18"/>
      <circle cx="50" cy="42" r="14" fill="#fffaf0"/>
      <path fill="none" d="M44 36l6 6 8-8M50 30v1M50 53v1M38 42h1M61 42h1"/>
      <path class="pattern" d="M30 58v20h40V58"/>
    }
    :teapot => {
      <path class="wire" d="M74 50c24-14 24 24 2 25"/>
      <path class="body" d="M30 74C12 70 18 50 5 42l9-3c9 6 6 17 17 16z"/>
      <path
        class="body"
        d="M38 40h28c10 6 14 15 14 24 0 10-7 18-14 22H38c-7-4-14-12-14-22 0-9 4-18 14-24zM39 39q13-20 26 0z"
      />
      <path class="trim" d="M36 38h32v4H36zM38 86h28l3 7H35zM52 20a4.5 4.5 0 1 0 .1 0z"/>
      <path class="pattern" d="M32 51q5 6 10 1 5 6 10 0 5 6 10 0 5 5 10-1M32 75q20 8 40 0"/>
      <path class="shine" d="M30 58q-2 5 0 10"/>
    }
    :saber => {
      <path class="stand" d="M40 66h5v22h-5zM68 48h5v40h-5zM26 87h58v6H26z"/>
      <path class="wire" d="M10 76c2 13 18 13 24 3"/>
      <path class="body" d="M30 61C52 55 74 37 89 8c5 28-22 58-54 67z"/>
      <path
        class="trim"
        d="M9 71l20-7 3 9-20 6zM24 55l5-2 10 27-5 2zM81 22l8-14q2 9-1 19zM9 70a5 5 0 1 0 .1 0z"
      />
      <path class="pattern" d="M40 60l3 9M76 32l6 5"/>
      <path class="shine" d="M49 57q12-7 21-16"/>
    }
    :fan => {
      <path class="stand" d="M47 78h6v10h-6zM34 87h32v6H34z"/>
      <path class="body" d="M50 80L4 44q2-12 14-13 6-11 18-8 14-10 28 0 12-3 18 8 12 1 14 13z"/>
      <path class="pattern" d="M50 80L19 33M50 80L36 25M50 80l14-55M50 80l31-47M13 45q37-36 74 0"/>
      <path class="trim" d="M50 80L32 66a23 23 0 0 1 36 0zM50 75a4 4 0 1 0 .1 0z"/>
    }
    :goblet => {
      <path
        class="body"
        d="M46 56h8v20q2 9 14 12H32q12-3 14-12zM25 14h50c2 26-8 42-25 45-17-3-27-19-25-45z"
      />
      <path class="trim" d="M23 9h54v7H23zM29 87h42v6H29zM40 67q10-9 20 0-10 9-20 0z"/>
      <path class="pattern" d="M29 23h42M36 45q3 7 8 9M50 45v10M64 45q-3 7-8 9"/>
      <path class="shine" d="M30 28q0 7 3 13"/>
    }
    :songbird => {
      <path class="wire" d="M43 58v17M51 58v17"/>
      <path class="trim" d="M24 19l-13-4 10 8-10 3 14 2zM62 46l32-16-6 13 8 3-32 10z"/>
      <path class="body" d="M22 24c0-17 24-18 26-2 2 10 14 16 23 26-8 18-46 20-47-10z"/>
      <path class="trim" d="M37 36c12-6 22 4 27 14-12 5-29 1-27-14z"/>
      <path fill="none" d="M44 41l11 6M43 46l6 3"/>
      <circle cx="32" cy="20" r="1.6" fill="#33241f"/>
      <path class="body" d="M24 76h46v14H24z"/>
      <path class="trim" d="M21 73h52v4H21zM21 89h52v4H21z"/>
      <path class="shine" d="M28 36q0 9 6 15"/>
    }
    :elephant => {
      <path class="wire" d="M86 52q8 6 6 18"/>
      <path
        class="body"
        d="M38 36h30c14 0 20 10 19 24l-2 32H72l-2-18H52l-2 18H37l-2-28c-8 0-12-2-16-4C4 60 2 44 5 28l7 1c-2 10-1 20 6 20 0-14 10-19 20-13z"
      />
      <path class="trim" d="M46 35h27v24q-13 8-27 0zM50 35V25h19v10zM48 25q11-20 23 0z"/>
      <path class="body" d="M33 38c14-6 15 22 2 22"/>
      <path fill="#fffaf0" d="M25 57q-4 10-14 11 13 3 19-8z"/>
      <circle cx="26" cy="46" r="1.5" fill="#33241f"/>
      <path class="pattern" d="M39 85h9M74 85h9"/>
      <path class="shine" d="M79 45q4 6 3 14"/>
    }
  }
}
