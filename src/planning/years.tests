import random { Rng }
import ../catalog { Replacement }
import ./decisions { Decision, Decisions }
import ./samples { codes }
import ./doubts

// The ends of the range, neighbors, and a pair on each side of a word of bits.
const limits: List<Year?> = [none, none, 1900, 1963, 1964, 1996, 1997, 2200]

fn draw_replacement(edit rng: Rng) -> Replacement {
  (old_at, step) = (rng.below(5), 1 + rng.below(4))
  (one, other) = (limits[rng.below(limits.size)], limits[rng.below(limits.size)])
  is_backward = (one else earliest) > (other else latest)
  Replacement {
    old_part: codes("ABCDE")[old_at],
    new_part: codes("ABCDE")[(old_at + step) % 5],
    model: none,
    first_year: if is_backward { other } else { one },
    last_year: if is_backward { one } else { other },
    is_uncertain: rng.below(4) == 0,
  }
}

test "the search finds just the years in which a line leads to all its numbers" (seed: u64) {
  var rng = random.new(seed), replacements = Replacements()
  for _ in 0..rng.below(14) { replacements.add(draw_replacement(edit rng)) }

  unit = Unit { model: "4L60E", year: none }
  seen = Set.of(
    replacements.steps_from(codes("ABCDE"), unit).filter_map(it => doubts.doubt_about(it, unit))
  )
  var decided = Decisions()
  for part in codes("ABCDE") {
    match rng.below(6) {
      0 => decided[part] = :rejected
      1 | 2 => {}
      else => decided[part] = :approved(Frozen.of(seen))
    }
  }

  trail = decisions.follow(replacements, "A", unit, decided)
  var search = YearSearch(all_years())
  search.add_line("A", trail)
  for year in earliest..=latest {
    then = replacements.fitting("A", Unit { ..unit, year }, trail.answers)
    expect search.left.has(year - earliest) == trail.fits.all(part => then.has(part))
  }
}
