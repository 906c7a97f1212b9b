// The painted parts of the stage, which no statement is about.
import ../statement { Feet }
import ./layout { ground, near_edge, nose_level }

pub view Backdrop() {
  <defs>
    <linearGradient id="sky" x2="0" y2="1">
      <stop class="sky-top" offset="0"/>
      <stop class="sky-bottom" offset="0.62"/>
    </linearGradient>
    <linearGradient id="depths" x2="0" y2="1">
      <stop class="depths-top" offset="0"/>
      <stop offset="1" stop-color="#1d1a33"/>
    </linearGradient>
  </defs>
  <rect width={layout.width} height={layout.height} fill="url(#sky)"/>
  <g class="stars" fill="#fff6d6">
    for i in 0..36 {
      <circle cx={i * 283 % 1000} cy={30 + i * i * 37 % 190} r={1 + i % 2}/>
    }
  </g>
  <g class="sun">
    <circle r="105" opacity="0.16"/>
    <circle r="76" opacity="0.25"/>
    <circle r="50"/>
  </g>
  <path
    class="far-hills"
    d="M0 250l90-52 70 48 70-22 110 76 90-44 100 52 120-62 70 36 130-92 80 56 70-30V540H0z"
  />
  <path class="near-hills" d="M0 300q130-40 260 14t260 16 240-22 240-14V540H0z"/>
  <path fill="url(#depths)" d="M0 352q250-14 500 4t500-6V540H0z"/>
  <path
    fill="#1d1a33"
    opacity="0.25"
    d="M230 440l70 14 26 40 44 14 20 32H230zM780 430l-110 30-30 36-60 16-24 28h224z"
  />
  <path class="river" d="M180 528{"q15-9 30 0t30 0".repeat(11)}V540H180z" fill="#5d8fc0"/>
}

pub view Banks(span: Feet) {
  <g transform="translate({near_edge} 0)"><Bank/></g>
  <g class="far-bank" transform="translate({layout.far_edge(span)} 0) scale(-1 1)"><Bank/></g>
}

// A cliff whose edge is at x = 0, and which runs off to the left.
view Bank() {
  <path class="rock" d="M-620 390H0l-4 38-12 24 6 30-16 26 4 32H-620z"/>
  <path
    fill="#000"
    opacity="0.12"
    d="M-620 478l300 8 150-12 158 2 2 6-8 13-160-3-140 12-302-8zM-620 524l360-8 236 8 2 16H-620z"
  />
  <path fill="#000" opacity="0.18" d="M0 392l-4 38-12 24q-120 14-260 4t-344 4V392z"/>
  <path class="grass" d="M-620 338q200-12 380 0t214 8L0 376v22l-20 42q-120 14-256 4t-344 4z"/>
  <path class="track" d="M-620 372q200 12 360 2T0 376v20q-130-8-260 0t-360-2z"/>
}

// A dotted line across the gap, with a mark at every foot.
pub view Ruler(span: Feet) {
  <g class="ruler" transform="translate({near_edge} {ground + 7})">
    <line x2={layout.gap(span)}/>
    for mark in 1..=span {
      x = mark * layout.foot(span)
      <circle cx={x} r="3.5"/>
      // In a wide ravine there's room for only every other number.
      if span <= 14 or (span - mark) % 2 == 0 { <text x={x} y="32">"{mark}"</text> }
    }
  </g>
}

// A nose of just the right length rings this bell.
pub view Bell(span: Feet, is_ringing: Bool) {
  <g transform="translate({layout.far_edge(span)} {nose_level})">
    <path
      d="M34 106V-22q0-16-12-16T10-24"
      fill="none"
      stroke="#54341f"
      stroke-width="5"
      stroke-linecap="round"
    />
    <g transform="translate(10 -24)">
      <g class="bell" class.ringing={is_ringing} stroke="#7a4d12" stroke-width="2" fill="#f6c445">
        <circle cy="35" r="4"/>
        <path d="M-15 32q5-6 5-18a10 11 0 0 1 20 0q0 12 5 18z" stroke-linejoin="round"/>
      </g>
    </g>
  </g>
}

// This takes the place of a fifth tree, which the story's last ravine doesn't have.
pub view Cottage() {
  <g
    class="cottage"
    transform="translate(808 366)"
    stroke="#54341f"
    stroke-width="2"
    stroke-linejoin="round"
  >
    <circle cy="-40" r="62" fill="#ffd98a" stroke="none" opacity="0.2"/>
    <path d="M10-90v-28h11v40zM-27 0v-76h54V0z" fill="#efe0bf"/>
    <path d="M-35-74L0-116l35 42z" fill="#b9483a"/>
    <path d="M-10 0v-26a10 10 0 0 1 20 0V0zM-9-66H9v18H-9zM0-66v18M-9-57H9" fill="#ffc94d"/>
  </g>
}

pub view Confetti() {
  for i in 0..60 {
    <g transform="translate({i * 163 % layout.width} -20)">
      <rect
        class="confetti"
        width="12"
        height="7"
        fill="hsl({i * 47} 85% 66%)"
        style.animation-delay="{2600 + i * i * 71 % 1400}ms"
      />
    </g>
  }
}

// The two drapes part at the start of each ravine, and the rest stay as a frame.
pub view Curtains() {
  for side in [-1, 1] {
    <g transform="translate({layout.width / 2} 0) scale({side} 1)">
      <g class="drape">
        <rect width="500" height={layout.height} fill="#921e29"/>
        <path
          d="M0 270h500"
          stroke="#791822"
          stroke-width={layout.height}
          stroke-dasharray="12 38"
        />
      </g>
    </g>
  }
  <Curtain/>
  <g transform="translate({layout.width} 0) scale(-1 1)"><Curtain/></g>
  <path
    d="M0-4V10{"q50 26 100 0".repeat(10)}V-4z"
    fill="#a5252f"
    stroke="#e9b64c"
    stroke-width="3"
  />
}

view Curtain() {
  <path d="M0 0H62Q56 200 12 320q14 110 16 220H0z" fill="#921e29"/>
  <path
    d="M42 0Q38 190 7 318M20 0Q20 180 3 316M6 330q8 100 7 210"
    fill="none"
    stroke="#66131d"
    stroke-width="5"
  />
  <path d="M0 326l14-8" stroke="#e9b64c" stroke-width="8" stroke-linecap="round"/>
}
