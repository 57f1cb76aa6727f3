// Adds up the pieces that a plan promises, by their source and part.
import ../parts { Code }
import ./plan { Line, Pick, Source }

pub spec fn promised(lines: [Line], source: Source, part: Code) -> Int {
  lines.sum(line => promised_to(line.picks, source, part))
}

pub spec fn promised_to(picks: [Pick], source: Source, part: Code) -> Int {
  picks.sum(pick => if pick.source == source and pick.part == part { pick.count } else { 0 })
}

pub type Promises = Map<(Source, Code), Int>

pub spec fn is_tally(counts: Promises, lines: [Line]) -> Bool {
  every source: Source, part: Code {
    (counts.get((source, part)) else 0) == promised(lines, source, part)
  }
}

pub fn tally(lines: [Line]) -> Promises {
  claim is_tally(result, lines)

  var counts = Promises()
  for at, line in lines {
    for done, pick in line.picks {
      invariant every source: Source, part: Code {
        (counts.get((source, part)) else 0)
          == promised(lines[..at], source, part) + promised_to(line.picks[..done], source, part)
      }

      counts.get_or_insert((pick.source, pick.part), 0) += pick.count
    }
  }

  counts
}
