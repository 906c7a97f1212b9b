// The things that the player counts. Each has a place of its own, so that none hides another.
import ../statement { Count }

const cloud_places = [(420, 66), (715, 62), (128, 72), (568, 74), (862, 72)]
const crow_places = [(640, 138), (365, 136), (790, 142), (500, 144), (112, 150)]
const tree_places = [(865, 358), (128, 358), (938, 362), (58, 362), (796, 354)]
const sheep_places = [(862, 424), (150, 426), (788, 428), (72, 422), (936, 426)]

pub view Clouds(count: Count) {
  for i in 0..count {
    (x, y) = cloud_places[i]
    <g transform="translate({x} 0)">
      <g class="cloud" style.animation-delay="{-1300 * i}ms">
        <line y2={y} stroke="#fff" stroke-width="1.2" opacity="0.6"/>
        <path
          transform="translate(0 {y})"
          d="M-36 20a16 16 0 0 1-2-32 23 23 0 0 1 42-8 18 18 0 0 1 29 10 15 15 0 0 1 3 30z"
        />
      </g>
    </g>
  }
}

// Crows that have been scared off wait outside the picture, in case the shout is taken back.
pub view Crows(at_first: Count, count: Count) {
  for i in 0..at_first {
    (x, y) = crow_places[i]
    <g transform="translate({x} {y})">
      <g class="crow" class.flown={i >= count} style.animation-delay="{-370 * i}ms">
        <path d="M-27-10l-15 6 15 4z" fill="#f2a93b"/>
        <path d="M-14-8Q4-12 20-3l20-5-4 8 5 7-22-1Q0 18-17 4z" fill="#1f1b2b"/>
        <circle cx="-20" cy="-5" r="10" fill="#1f1b2b"/>
        <circle cx="-23" cy="-7" r="2.6" fill="#fff"/>
        <path class="wing" d="M-9-1Q-10-24 12-33l-1 8 9-3-3 9 7-1Q19-5 10 1z" fill="#38324d"/>
      </g>
    </g>
  }
}

pub view Trees(count: Count) {
  for i in 0..count {
    (x, y) = tree_places[i]
    <g transform="translate({x} {y}) scale(1 {if i < 2 { 1.12 } else { 0.94 }})">
      <g class="tree" style.animation-delay="{-900 * i}ms">
        <path
          class="crown"
          d="M0-138C20-124 31-84 30-60 29-38 16-28 0-28s-29-10-30-32c-1-24 10-64 30-78z"
        />
        <path d="M0-138C20-124 31-84 30-60 29-38 16-28 0-28z" fill="#000" opacity="0.14"/>
        <path
          d="M0 0V-88M0-46l-13-15M0-62l12-14"
          fill="none"
          stroke="#54341f"
          stroke-width="5"
          stroke-linecap="round"
        />
      </g>
    </g>
  }
}

pub view Flock(at_first: Count, count: Count) {
  for i in 0..count {
    (x, y) = sheep_places[i]
    // Each sheep faces the ravine, to watch.
    <g class="sheep" transform="translate({x} {y}) scale({if x < 500 { 1 } else { -1 }} 1)">
      <g class.newcomer={i >= at_first}>
        <path d="M-12 0v14M9 0v14" stroke="#33293a" stroke-width="5" stroke-linecap="round"/>
        <path
          d="M-20 1a9 9 0 0 1-2-17 10 10 0 0 1 15-8 10 10 0 0 1 17 1 9 9 0 0 1 11 13 9 9 0 0 1-10 13 10 10 0 0 1-16 1 10 10 0 0 1-15-3z"
          fill="#fffaf0"
          stroke="#cdbfa8"
          stroke-width="1.5"
        />
        <g class="sheep-head" style.animation-delay="{-1700 * i}ms">
          <path d="M17-22l-9 2 7 5q0 13 11 13 8-1 7-9-3-14-16-11z" fill="#33293a"/>
          <circle cx="25" cy="-14" r="2.2" fill="#fff"/>
        </g>
      </g>
    </g>
  }
}
