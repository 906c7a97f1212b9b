// The nose, and the tag that hangs from its tip.
import ../statement { Feet }
import ./layout { near_edge, nose_level }

// Any more of the nose than this would be off the stage.
const reach = layout.width - near_edge + 20

// The tag stops short of the curtain, so that it can always be read.
const tag_reach = reach - 100

pub view Nose(length: Feet, span: Feet) {
  live foot = layout.foot(span)
  live tip = min(length * @foot, reach)

  <g class.fits={length == span} transform="translate({near_edge} {nose_level})">
    <line class="aim" x2={layout.gap(span)}/>
    <g class="tag" class.too-long={length > span} style.translate="{min(@tip, tag_reach)}px 0">
      if @tip <= tag_reach { <line y2={layout.ground - nose_level + 7}/> }
      // The label of a very short nose hangs to one side, clear of his body.
      <g transform="translate({max(36 - @tip, 0)} 0)">
        <rect x="-36" y="36" width="72" height="34" rx="7"/>
        <text y="61">"{length} ft"</text>
      </g>
    </g>
    <clipPath id="beyond-face"><rect x="-2" y="-40" width={reach} height="80"/></clipPath>
    // The nose is one long pole that slides out of the face, so that its growth can be animated.
    <g class="nose" clip-path="url(#beyond-face)">
      <g class="pole" style.translate="{@tip}px 0"><Pole foot={@foot}/></g>
    </g>
  </g>
}

// A pole whose tip is at x = 0. Every other foot of it is darker, and it has sprouted leaves.
view Pole(foot: Int) {
  for i in 0..reach / (3 * foot) {
    x = -(3 * i + 1) * foot - foot / 2
    <path
      class="leaf"
      transform="translate({x} 0) scale(1 {if i % 2 == 0 { 1 } else { -1 }})"
      d="M0-5Q-3-26 19-28 20-8 0-5l11-14"
    />
  }
  <rect
    x={-reach - 10}
    y="-7"
    width={reach + 10}
    height="14"
    rx="7"
    fill="#efc184"
    stroke="#54341f"
    stroke-width="2"
  />
  <line x1={-foot} x2={-reach} stroke="#d2914c" stroke-width="12" stroke-dasharray="{foot}"/>
}
