// The toy theater's stage, which shows an attempt as it stands.
import ../attempt { Attempt }
import ../level { Sky }
import ../statement { Kind, Scene }
import ../wording
import ./landscape { Backdrop, Banks, Bell, Confetti, Cottage, Curtains, Ruler }
import ./layout
import ./nose { Nose }
import ./puppet { Puppet }
import ./things { Clouds, Crows, Flock, Trees }

pub view Stage(attempt: Attempt, sky: Sky, is_home: Bool) {
  live scene = attempt.now.scene
  live span = attempt.now.span

  // He usually walks on past the bell, but at home he stops before the door.
  live walk = layout.gap(@span) + if is_home { 42 } else { 110 }

  <svg
    class="stage sky-{sky.name}"
    viewBox="0 0 {layout.width} {layout.height}"
    role="img"
    aria-label={description(@scene)}
  >
    <Backdrop/>
    <Clouds count={@scene.clouds}/>
    <Banks span={@span}/>
    if is_home { <Cottage/> }
    <Trees count={@scene.trees}/>
    <Ruler span={@span}/>
    <Bell span={@span} is_ringing={attempt.now.is_spanned()}/>
    <Crows at_first={attempt.ravine.puzzle.scene.crows} count={@scene.crows}/>
    <Nose length={@scene.nose} span={@span}/>
    <Puppet puzzle={attempt.now} walk={@walk}/>
    <Flock at_first={attempt.ravine.puzzle.scene.sheep} count={@scene.sheep}/>
    if attempt.now.is_spanned() { <Confetti/> }
    <Curtains/>
  </svg>
}

// This gives someone who can't see the picture all that they need to count.
fn description(scene: Scene) -> Text {
  "A puppet at a ravine, with {Kind.all.map(kind => wording.counted(kind, scene)).join(", ")}."
}
