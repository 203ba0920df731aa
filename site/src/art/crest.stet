// Each holder's color and coat of arms.
import ../rules/courts { Holder }

pub table color(holder: Holder) -> Literal {
  :you               => "#8c2332"
  :dealer            => "#5b5148"
  :court(:aurelle)   => "#c4578a"
  :court(:borovia)   => "#6b46a0"
  :court(:dunmarrow) => "#4c7a3a"
  :court(:hochstolz) => "#36435c"
  :court(:kinsai)    => "#c53a2b"
  :court(:serenza)   => "#2f6fb8"
  :court(:tulpen)    => "#d97a1a"
  :court(:zaffara)   => "#14877f"
}

table charge(holder: Holder) -> Literal {
  :you               => "M7 4h6l-1 3c5 3 2 7 0 10H8c-2-3-5-7 0-10z"
  :dealer            => "M10 4l3 3-3 3-3-3zM6 9l3 3-3 3-3-3zM14 9l3 3-3 3-3-3z"
  :court(:aurelle)   => "M10 3q3 3 1 7 5-4 5 2h-4l1 5-3-2-3 2 1-5H4q0-6 5-2-2-4 1-7z"
  :court(:borovia)   => "M4 6l3 4 3-6 3 6 3-4-1 9H5z"
  :court(:dunmarrow) => "M10 3l4 6h-2l4 5h-5v4H9v-4H4l4-5H6z"
  :court(:hochstolz) => "M5 4h2v2h2V4h2v2h2V4h2v5h-1v7H6V9H5z"
  :court(:kinsai)    => "M10 4a6 6 0 1 0 .1 0zM8 8h4v4H8z"
  :court(:serenza)   => "M4 6q3-3 6 0t6 0v3q-3 3-6 0T4 9zM4 12q3-3 6 0t6 0v3q-3 3-6 0t-6 0z"
  :court(:tulpen)    => "M5 4l3 3 2-4 2 4 3-3q1 8-4 9v5H9v-5Q4 12 5 4z"
  :court(:zaffara)   => "M10 3l2 5h5l-4 3 2 6-5-4-5 4 2-6-4-3h5z"
}

// A shield 20 wide and 23 high, to place in a larger picture.
pub view Shield(holder: Holder) {
  <path d="M1 1h18v11q0 7-9 10-9-3-9-10z" fill={color(holder)} stroke="#33241f" stroke-width="1"/>
  <path d={charge(holder)} fill="#fdf1cf" stroke="none"/>
}

// A shield that stands in a line of text.
pub view Crest(holder: Holder) {
  <svg viewBox="0 0 20 23" width="22" height="25" aria-hidden="true" style.flex="none">
    <Shield holder={holder}/>
  </svg>
}
