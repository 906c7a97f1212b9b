// A ravine, together with its place in the story.
import ./ravine { Ravine }

// The time of day that a ravine is painted in.
pub type Sky = morning | noon | afternoon | sunset | moonlight

pub table Act | title: Str                      | sky: Sky {
  one         | "Act I: Tall Tales"             | :morning
  two         | "Act II: Speaking of Noses"     | :noon
  three       | "Act III: As I Was Saying"      | :afternoon
  four        | "Act IV: A Word with the Crows" | :sunset
  five        | "Act V: The Long Way Home"      | :moonlight
}

// `advice` is what the cricket has to say on arrival.
pub data Level { heading: Text, sky: Sky, name: Text, advice: Text, ravine: Ravine }
