// Follows replacements from a listed part number to the others that fit the same unit.
import ../catalog { Replacement }
import ../parts { Code }
import ../teardown { Unit }

pub const max_numbers_per_line = 100

// A listed part leads to more than `max_numbers_per_line` numbers.
pub data TooManyNumbers {}

// What the owner has said about using each of these numbers for one line of one job.
pub type Answers = Map<Code, Bool>

pub type Fit = certain | year_unknown | supplier_unsure | wrong_unit

pub fn fit_of(replacement: Replacement, unit: Unit) -> Fit {
  claim (result is :wrong_unit) == excludes(replacement, unit)
  claim (result is :certain) == vouches_for(replacement, unit)

  Replacement { model, first_year, last_year, is_uncertain, .. } = replacement
  if model is some(only) and only != unit.model { return :wrong_unit }
  if unit.year is some(year) {
    if year < (first_year else year) or year > (last_year else year) { return :wrong_unit }
  }

  if is_uncertain { return :supplier_unsure }
  has_years = first_year is not none or last_year is not none
  if has_years and unit.year is none { :year_unknown } else { :certain }
}

// The replacement is known to be for another model or another year.
pub spec fn excludes(replacement: Replacement, unit: Unit) -> Bool {
  (replacement.model is not none and replacement.model != unit.model)
    or (replacement.first_year is some(first) and unit.year is some(early) and early < first)
    or (replacement.last_year is some(last) and unit.year is some(late) and late > last)
}

// The supplier is sure of the replacement, and the unit is known to be within all of its limits.
pub spec fn vouches_for(replacement: Replacement, unit: Unit) -> Bool {
  not replacement.is_uncertain
    and (replacement.model is none or replacement.model == unit.model)
    and (if replacement.first_year is some(first) { unit.year is some(year) and year >= first })
    and (if replacement.last_year is some(last) { unit.year is some(year) and year <= last })
}

// Whether the replacement may be used. `approves_rest` stands in for an answer that the owner
// hasn't given.
fn may_use(replacement: Replacement, unit: Unit, answers: Answers, approves_rest: Bool) -> Bool {
  claim if excludes(replacement, unit) { not result }
  claim if answers.get(replacement.new_part) == false { not result }
  claim if not excludes(replacement, unit) and answers.get(replacement.new_part) != false {
    result == (vouches_for(replacement, unit) or answers.has(replacement.new_part) or approves_rest)
  }

  match fit_of(replacement, unit) {
    :certain => answers.get(replacement.new_part) else true
    :year_unknown | :supplier_unsure => answers.get(replacement.new_part) else approves_rest
    :wrong_unit => false
  }
}

// Every supplier's replacements, by the number that they replace.
pub type Replacements { by_old_part: Map<Code, List<Replacement>> = Map() }
  claim every part, list in @by_old_part {
    every replacement in list { replacement.old_part == part }
  }

pub fn Replacements.new() -> Replacements {
  claim every replacement: Replacement { not result.has(replacement) }

  Replacements {}
}

pub fn Replacements.add(edit self, replacement: Replacement) {
  claim every other: Replacement {
    @has(other) == ((old self).has(other) or other == replacement)
  }

  @by_old_part.get_or_insert(replacement.old_part, []).push(replacement)
}

pub fn Replacements.add_all(edit self, more: [Replacement]) {
  claim every other: Replacement { @has(other) == ((old self).has(other) or more.has(other)) }

  for replacement in more { @add(replacement) }
}

// Returns the replacements for this number.
pub fn Replacements.of(self, part: Code) -> [Replacement] {
  from self
  claim every replacement in result { replacement.old_part == part }

  @by_old_part.get(part) else return []
}

// Returns the replacements for these numbers, apart from those that are for another unit.
pub fn Replacements.steps_from(self, numbers: [Code], unit: Unit) -> List<read Replacement> {
  from self
  claim every step: Replacement {
    result.has(step) == (numbers.has(step.old_part) and @has(step) and not excludes(step, unit))
  }

  var steps = List<read Replacement>()
  for at, part in numbers {
    for done, replacement in @of(part) {
      invariant every step: Replacement {
        steps.has(step)
          == (((numbers[..at].has(step.old_part) and @has(step)) or @of(part)[..done].has(step))
            and not excludes(step, unit))
      }

      if fit_of(replacement, unit) is not :wrong_unit { steps.push(replacement) }
    }
  }

  steps
}

pub spec fn Replacements.has(self, replacement: Replacement) -> Bool {
  @of(replacement.old_part).has(replacement)
}

// `fits` has the listed number and all that good replacements lead to from it, and no others.
pub spec fn Replacements.lead_to_just(
  self,
  fits: [Code],
  listed: Code,
  unit: Unit,
  answers: Answers,
) -> Bool {
  fits.size > 0
    and fits[0] == listed
    and (every at in 1..fits.size {
      any earlier in 0..at {
        any replacement in @of(fits[earlier]) {
          replacement.new_part == fits[at] and is_good(replacement, unit, answers)
        }
      }
    })
    and (every part in fits {
      every replacement in @of(part) {
        if is_good(replacement, unit, answers) { fits.has(replacement.new_part) }
      }
    })
}

// It isn't for another unit, and the owner has approved it, or has left it to a supplier who's
// sure.
spec fn is_good(replacement: Replacement, unit: Unit, answers: Answers) -> Bool {
  not excludes(replacement, unit)
    and (answers.get(replacement.new_part) else vouches_for(replacement, unit))
}

// Returns the numbers that may be used for a line: the listed one, and all that it leads to,
// nearest first. Replacements may go round in a circle. With `approves_rest`, it returns those that
// could be used if the owner approved every fit that they haven't rejected.
pub fn Replacements.fitting(
  self,
  listed: Code,
  unit: Unit,
  answers: Answers,
  approves_rest: Bool = false,
) -> List<Code> {
  claim if succeeds { result.size > 0 and result[0] == listed }

  // Each later number replaces an earlier one, by a replacement that may be used for this unit.
  claim if succeeds {
    every at in 1..result.size {
      any earlier in 0..at {
        any replacement in @of(result[earlier]) {
          replacement.new_part == result[at] and may_use(replacement, unit, answers, approves_rest)
        }
      }
    }
  }

  // No such replacement is overlooked.
  claim if succeeds {
    every part in result {
      every replacement in @of(part) {
        if may_use(replacement, unit, answers, approves_rest) { result.has(replacement.new_part) }
      }
    }
  }

  claim if succeeds and not approves_rest { @lead_to_just(result, listed, unit, answers) }

  var found: List<Code> = [listed], done = 0
  while done < found.size {
    for replacement in @of(found[done]) {
      if may_use(replacement, unit, answers, approves_rest)
          and not found.has(replacement.new_part) {
        if found.size >= max_numbers_per_line { fail TooManyNumbers {} }
        found.push(replacement.new_part)
      }
    }

    done += 1
  }

  found
}
