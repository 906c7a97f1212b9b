// A ravine, together with its place in the story.
import ./puzzle { Card, Mark }
import ./ravine { Ravine }
import ./statement { Statement }

// The time of day that a ravine is painted in.
pub type Sky = morning | noon | afternoon | sunset | moonlight

pub table Act | title: Str                      | sky: Sky {
  one         | "Act I: Tall Tales"             | :morning
  two         | "Act II: Speaking of Noses"     | :noon
  three       | "Act III: As I Was Saying"      | :afternoon
  four        | "Act IV: A Word with the Crows" | :sunset
  five        | "Act V: The Long Way Home"      | :moonlight
}

// Which act of the story, or which other road, a ravine belongs to.
pub type Billing = act(Act) | high_road | open_road

pub fn Billing.heading(self) -> Text {
  match self {
    :act(act) => act.title
    :high_road => "The High Road"
    :open_road => "Encore: The Open Road"
  }
}

// `advice` is what the cricket has to say on arrival.
pub data Level { billing: Billing, sky: Sky, name: Text, advice: Text, ravine: Ravine }

// The story and the High Road write out their cards with these three.
pub fn spoken(statement: Statement, mark: Mark) -> Card { Card { statement, mark } }

pub fn shouted(statement: Statement, mark: Mark) -> Card {
  Card { statement, mark, voice: :shouted }
}

pub fn sung(statement: Statement, mark: Mark) -> Card { Card { statement, mark, voice: :sung } }
