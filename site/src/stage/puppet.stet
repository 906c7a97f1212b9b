// The puppet, who stands with his face over the near edge. His nose is drawn separately.
import ../puzzle { Puzzle }
import ./layout

const head_radius = 31

pub view Puppet(puzzle: Puzzle, walk: Int) {
  live has_lied = puzzle.scene.previous is some(remark) and not remark.was_true

  <g transform="translate({layout.near_edge - head_radius} {layout.ground})">
    // A new key at each remark restarts the animations that go with speaking.
    <g
      class="puppet"
      key={puzzle.cards.size}
      class.guilty={@has_lied}
      class.crossing={puzzle.is_spanned()}
      style.--walk="{walk}px"
    >
      <path class="strings" d="M-6-170V-400M-36-52L-24-400M26-56L14-400"/>
      <g transform="translate(-7 -44)"><g class="leg back"><Leg/></g></g>
      <g transform="translate(7 -44)"><g class="leg"><Leg/></g></g>
      <Body/>
      <g transform="translate(0 {layout.nose_level - layout.ground})"><Head/></g>
    </g>
  </g>
}

view Leg() {
  <rect class="wood" x="-4" width="8" height="38" rx="4"/>
  <circle class="wood" cy="20" r="5"/>
  <path d="M-6 44V35h10q13 0 13 9z" fill="#54341f"/>
}

view Body() {
  <path class="wood" d="M-13-86l-17 15-8 18 6 3 8-16 14-11zM12-85l11 14 6 14-6 3-6-13-9-10z"/>
  <circle class="wood" cx="-36" cy="-50" r="6"/>
  <circle class="wood" cx="26" cy="-54" r="6"/>
  <path d="M-16-54h32l2 20H2l-2-6-2 6h-16z" fill="#2f6fa3"/>
  <path d="M-13-88h26l4 36h-34z" fill="#d23c3a"/>
  <path d="M3-72v.1M3-61v.1" stroke="#f6c445" stroke-width="5"/>
  <path d="M-15-91l5 13 12-8 9 8 5-13z" fill="#fffaf0"/>
}

view Head() {
  <rect class="wood stub" x="24" y="-7" width="24" height="14" rx="7"/>
  <circle class="wood" r={head_radius}/>
  <path d="M-29 10q-10-26 10-36l22-2q-4 12-17 13 2 14-7 17z" fill="#54341f"/>
  <circle class="wood" cx="-19" cy="5" r="6"/>
  <circle class="cheek" cx="2" cy="10" r="7"/>
  <path class="mouth" d="M11 17q7 3 13-1-2 9-8 8-4-1-5-7z" fill="#7c2226" stroke-width="1.5"/>
  <g class="eye">
    <ellipse cx="14" cy="-8" rx="7" ry="8.5" fill="#fff" stroke-width="1.5"/>
    <circle class="pupil" cx="17" cy="-7" r="3.6" fill="#2a2238" stroke="none"/>
  </g>
  <path d="M-12-38q-4-30 16-38 4 22-10 38z" fill="#d23c3a"/>
  <path d="M-30-17L-38-66 16-29z" fill="#f6c445"/>
  <path d="M-36-13Q-10-32 23-27" fill="none" stroke="#2f6fa3" stroke-width="8"/>
}
