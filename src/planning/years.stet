// Looks for one year that a unit could be, if its own isn't known and the owner has approved
// replacements that are only for some. A quick search proposes the year, and a proved check tries
// it.
import bitset { BitSet }
import ../parts { Code, Year }
import ../teardown { Unit }
import ./decisions { Trail }
import ./fitting { Answers, Replacements }
import ./plan { Need }

const earliest: Year = 1900
const latest: Year = 2200

claim every year: Year { earliest <= year <= latest }

// A set of years, counted from the earliest. They're saved that way, so it mustn't change.
pub type Years = BitSet

fn add_years(edit years: Years, first: Year?, last: Year?) {
  _ = years.add_range((first else earliest) - earliest, (last else latest) - earliest + 1)
}

pub fn all_years() -> Years {
  var years = Years()
  add_years(edit years, none, none)
  years
}

pub fn includes(years: Years, year: Year) -> Bool { years.has(year - earliest) }

// For one job, whose unit has no year.
pub type YearSearch {
  // The years that suit each line so far.
  pub readonly left: Years,
  // By listed part.
  answers: Map<Code, Answers> = Map(),
}

// `left` has the years that the job's earlier batches allow.
pub fn YearSearch.new(take left: Years) -> YearSearch { YearSearch { left } }

pub fn YearSearch.add_line(edit self, listed: Code, trail: Trail) {
  claim every at: Int {
    if @left.has(at) { (old @left).has(at) }
  }

  // It takes an approval to use a replacement that's only for some years.
  if trail.answers.any((_, is_approved) => is_approved) { @left.retain_all(years_that_suit(trail)) }
  @answers[listed] = trail.answers
}

// Returns the years in which the same answers would lead the line to all of its numbers. It follows
// every year at once, since a pass for each could take 300 times the batch's budget.
fn years_that_suit(trail: Trail) -> Years {
  numbers = Set.of(trail.possible)
  var links = Map<(Int, Int), Years>()  // When one number leads to another, by their positions.
  for step in trail.steps {
    if trail.answers.get(step.new_part) else (not step.is_uncertain) {
      link = (position_of(step.old_part, numbers), position_of(step.new_part, numbers))
      add_years(edit links.get_or_insert(link, Years()), step.first_year, step.last_year)
    }
  }

  var reached = List.filled(numbers.size, Years()), gained = Years(), has_grown = true
  reached[0] = all_years()
  while has_grown {
    has_grown = false
    for (from, to), years in links {
      gained.clear()
      gained.add_all(reached[from])
      gained.retain_all(years)
      if not reached[to].has_all(gained) {
        reached[to].add_all(gained)
        has_grown = true
      }
    }
  }

  var suited = all_years()
  for part in trail.fits { suited.retain_all(reached[position_of(part, numbers)]) }
  suited
}

fn position_of(part: Code, possible: Set<Code>) -> Int {
  possible.position(part) else panic("a number that isn't rejected is a possible one")
}

// `needs` are those of the lines that were added.
pub fn YearSearch.has_conflict(
  self,
  needs: [Need],
  model: Code,
  replacements: Replacements,
) -> Bool {
  claim if succeeds and not result { fit_one_year(needs, model, @left, replacements) }

  first = @left.first_from(0) else return true
  unit = Unit { model, year: Year(earliest + first) }
  for need in needs {
    answers = @answers.get(need.listed) else panic("each need's line was added")
    then = replacements.fitting(need.listed, unit, answers)
    if not need.fits.all(part => then.has(part)) {
      panic("the year that was found suits each line")
    }
  }

  false
}

// In one of these years, each need's listed part leads to all of its numbers, by replacements that
// are for this model in that year.
pub spec fn fit_one_year(
  needs: [Need],
  model: Code,
  years: Years,
  replacements: Replacements,
) -> Bool {
  any unit: Unit {
    unit.model == model
      and (unit.year is some(year) and years.has(year - earliest))
      and every need in needs { is_offered_for(need, unit, replacements) }
  }
}

spec fn is_offered_for(need: Need, unit: Unit, replacements: Replacements) -> Bool {
  any reached: List<Code>, answers: Answers {
    replacements.lead_to_just(reached, need.listed, unit, answers)
      and every part in need.fits { reached.has(part) }
  }
}
