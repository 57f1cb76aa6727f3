// The owner's answers as they're stored, and which of them still count.
import ../catalog { Replacement }
import ../parts { Code }
import ../teardown { Unit }
import ./doubts { Doubt }
import ./fitting { Answers, Replacements }

// An approval keeps the doubts that were shown with its question. They may be many, so the copies
// of a job's row share them.
pub type Decision = rejected | approved(Frozen<Set<Doubt>>)

// For one line of one job, by the new number.
pub type Decisions = Map<Code, Decision>

fn Decision.doubt_count(self) -> Size {
  if self is :approved(seen) { seen.size } else { 0 }
}

// Returns how many answers a job has, and how many doubts they keep. `decided` is by listed part.
pub fn sizes_of(decided: Map<Code, Decisions>) -> (Size, Size) {
  var answers: Size = 0, doubts: Size = 0
  for _, given in decided {
    answers += given.size
    for _, decision in given { doubts += decision.doubt_count() }
  }

  (answers, doubts)
}

// Where one line's replacements lead.
pub data Trail {
  // The numbers that it could reach, if the owner approved all that they haven't rejected.
  possible: List<Code>,
  // Those numbers' replacements, apart from any for another unit.
  steps: List<read Replacement>,
  // The decisions that count. Any other fit is unanswered.
  answers: Answers,
  // The numbers that may be used.
  fits: List<Code>,
}

pub fn follow(replacements: Replacements, listed: Code, unit: Unit, decided: Decisions) -> Trail {
  from replacements
  claim if succeeds {
    count_just(result.answers, decided, listed, unit, replacements)
      and replacements.lead_to_just(result.fits, listed, unit, result.answers)
  }

  given = as_given(decided)
  possible = replacements.fitting(listed, unit, given, approves_rest: true)
  prove could_reach_just(possible, decided, listed, unit, replacements)
  steps = replacements.steps_from(possible, unit)
  answers = without_lapsed(given, decided, steps, unit)
  prove every part: Code {
    if decided.get(part) is some(:approved(seen)) {
      has_each_doubt(seen, part, possible, unit, replacements)
        == every step in steps { step.new_part != part or is_covered(step, unit, seen) }
    }
  }

  is_sure = steps.all(step => fitting.fit_of(step, unit) is :certain)
  fits = if is_sure { possible } else { replacements.fitting(listed, unit, answers) }
  Trail { possible, steps, answers, fits }
}

fn as_given(decided: Decisions) -> Answers {
  claim every part: Code {
    result.get(part) == match decided.get(part) {
      some(:rejected) => false
      some(:approved(_)) => true
      none => none
    }
  }

  var answers = Answers()
  for part, decision in decided { answers[part] = decision is :approved(_) }
  answers
}

// Drops each approval that didn't see the doubt about one of these steps.
fn without_lapsed(
  take answers: Answers,
  decided: Decisions,
  steps: [read Replacement],
  unit: Unit,
) -> Answers {
  claim every part: Code {
    result.get(part)
      == if has_lapsed(part, decided, steps, unit) { none } else { (old answers).get(part) }
  }

  for done, step in steps {
    invariant every part: Code {
      answers.get(part)
        == if has_lapsed(part, decided, steps[..done], unit) {
          none
        } else {
          (old answers).get(part)
        }
    }

    :approved(seen) = decided.get(step.new_part) else continue
    if doubts.doubt_about(step, unit) is some(doubt) and not seen.has(doubt) {
      _ = answers.swap_remove(step.new_part)
    }
  }

  answers
}

spec fn has_lapsed(part: Code, decided: Decisions, steps: [read Replacement], unit: Unit) -> Bool {
  decided.get(part) is some(:approved(seen))
    and any step in steps { step.new_part == part and not is_covered(step, unit, seen) }
}

spec fn is_covered(step: Replacement, unit: Unit, seen: Set<Doubt>) -> Bool {
  doubts.doubt_about(step, unit) is not some(doubt) or seen.has(doubt)
}

// `answers` has every rejection, and just those approvals that saw each of their fit's doubts.
pub spec fn count_just(
  answers: Answers,
  decided: Decisions,
  listed: Code,
  unit: Unit,
  replacements: Replacements,
) -> Bool {
  any possible: List<Code> {
    could_reach_just(possible, decided, listed, unit, replacements) and every part: Code {
      answers.get(part) == match decided.get(part) {
        some(:rejected) => false
        some(:approved(seen)) if has_each_doubt(seen, part, possible, unit, replacements) => true
        else => none
      }
    }
  }
}

spec fn has_each_doubt(
  seen: Set<Doubt>,
  new_part: Code,
  possible: [Code],
  unit: Unit,
  replacements: Replacements,
) -> Bool {
  every step: Replacement {
    if step.new_part == new_part and possible.has(step.old_part) and replacements.has(step) {
      is_covered(step, unit, seen)
    }
  }
}

// `possible` has the listed number and all that it leads to unless they're rejected, and no others.
spec fn could_reach_just(
  possible: [Code],
  decided: Decisions,
  listed: Code,
  unit: Unit,
  replacements: Replacements,
) -> Bool {
  possible.size > 0
    and possible[0] == listed
    and (every at in 1..possible.size {
      any earlier in 0..at {
        any step in replacements.of(possible[earlier]) {
          step.new_part == possible[at] and is_left_open(step, unit, decided)
        }
      }
    })
    and (every part in possible {
      every step in replacements.of(part) {
        if is_left_open(step, unit, decided) { possible.has(step.new_part) }
      }
    })
}

spec fn is_left_open(step: Replacement, unit: Unit, decided: Decisions) -> Bool {
  not fitting.excludes(step, unit) and decided.get(step.new_part) is not some(:rejected)
}
