// Cards for the tests of small puzzles, whose scene is `Scene {}`: it has no crows, and the nose
// starts at one foot.
import ./puzzle { Card }

pub fn lie(mark: Int) -> Card { Card { statement: :simple(:exactly(1, :crow)), mark } }

pub fn truth(mark: Int) -> Card { Card { statement: :simple(:exactly(0, :crow)), mark } }
