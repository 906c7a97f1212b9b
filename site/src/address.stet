// The page's address, which always names the ravine, and the notice of a link that didn't.
import router
import ./ravine_id { RavineId }
import ./saved

// An address that names no ravine opens the first uncrossed one, and is then given its number.
pub live ravine: RavineId = named_ravine() else :numbered(saved.numbered_stars.first_uncrossed())
pub var is_link_invalid = false

pub fn named_ravine() -> RavineId? { RavineId.parse(try router.query("ravine")) }

task complete {
  run while named_ravine() is none

  @is_link_invalid = router.query("ravine") is not none
  router.replace("/?ravine={@ravine.label()}")
}

pub fn go_to(chosen: RavineId) { router.push("?ravine={chosen.label()}") }

pub fn dismiss_notice() { @is_link_invalid = false }
