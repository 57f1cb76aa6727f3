// What a rebuilder found when they stripped one transmission.
import ./catalog { Piece }
import ./parts { Code, Year }

pub const max_lines = 150

pub type Bench = Text where 1 <= it.size <= 80

// A unit's year is none if its tag can't be read.
pub data Unit { model: Code, year: Year? }

// Each part is on just one line.
pub data Teardown { bench: Bench, unit: Unit, lines: List<Piece> }

pub fn Teardown.lists(self, part: Code) -> Bool { @lines.any(line => line.part == part) }
