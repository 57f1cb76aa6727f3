// Works out which numbers may be used for each line, and which fits the owner has to decide.
import ../catalog { Note, Piece, Replacement }
import ../parts { Code, Label, Year }
import ../teardown { Teardown, Unit }
import ./decisions { Decisions, Trail }
import ./doubts { Doubt }
import ./fitting { Answers, Fit, Replacements }
import ./plan { Need }
import ./years { Years, YearSearch }

const max_numbers = 200_000  // For all the lines of a batch together.
const max_questions = 10_000
const max_doubts = 100_000

// The budget for following a batch's replacements, which comes to a second or two. Any number may
// have thousands of them, so the other limits don't bound this.
const max_work = 200_000_000

// Asks whether `new_part` fits a job's unit, in place of the part that was listed.
pub data Question {
  job: Label,
  unit: Unit,
  listed: Code,
  old_part: Code,  // What `new_part` replaces, which is `listed` or a replacement for it.
  new_part: Code,
  reason: Fit,
  note: Note,
  answer: Bool?,
  // The replacement's years, which an approval vouches for if the unit's own isn't known.
  first_year: Year? = none,
  last_year: Year? = none,
  // About each way that the line could come to `new_part`. The fields above describe the first.
  doubts: Set<Doubt> = Set(),
}

// The questions include those that have been answered, so that the owner can change their mind.
pub type Findings {
  pub readonly needs: List<Need> = [],
  pub readonly questions: List<Question> = [],
  // The jobs with no year whose numbers can't all be had in any one year.
  pub readonly year_conflicts: List<Label> = [],
  // For each job with no year, those that it could still be if these needs were accepted.
  pub readonly years_left: Map<Label, Years> = Map(),
  numbers: Int = 0,
  doubts: Int = 0,
  work: Int = 0,
}

pub fn Findings.new() -> Findings { Findings {} }

pub data BatchTooLarge {}

// There's one need for each of the list's lines, in the same order.
pub spec fn are_needs_of(
  needs: [Need],
  job: Label,
  list: Teardown,
  decided: Map<Code, Decisions>,
  replacements: Replacements,
) -> Bool {
  needs.size == list.lines.size and every at, line in list.lines {
    is_need_for(needs[at], line, job, list, decided, replacements)
  }
}

spec fn is_need_for(
  need: Need,
  line: Piece,
  job: Label,
  list: Teardown,
  decided: Map<Code, Decisions>,
  replacements: Replacements,
) -> Bool {
  need.job == job
    and need.bench == list.bench
    and need.listed == line.part
    and need.quantity == line.quantity
    and any answers: Answers {
      decisions.count_just(
        answers,
        decided.get(line.part) else Decisions(),
        line.part,
        list.unit,
        replacements,
      ) and replacements.lead_to_just(need.fits, line.part, list.unit, answers)
    }
}

// Adds a job's lines. `decided` is by listed part, `left` has the years that its earlier batches
// allow, and `is_supplied` says whether a part is on the shelf or sold.
pub fn Findings.add_job(
  edit self,
  job: Label,
  list: Teardown,
  decided: Map<Code, Decisions>,
  left: Years,
  replacements: Replacements,
  is_supplied: fn(Code) -> Bool,
) {
  claim (old @needs).is_prefix_of(@needs)
  claim if succeeds {
    are_needs_of(@needs[old @needs.size..], job, list, decided, replacements)
  }

  claim every other in old @year_conflicts { @year_conflicts.has(other) }
  claim if succeeds and list.unit.year is none and not @year_conflicts.has(job) {
    years.fit_one_year(@needs[old @needs.size..], list.unit.model, left, replacements)
  }

  (start, unit) = (@needs.size, list.unit)
  var search = YearSearch(left)
  for done, line in list.lines {
    invariant (old @needs).is_prefix_of(@needs) and @needs.size == old @needs.size + done
    invariant every at in 0..done {
      is_need_for(@needs[old @needs.size + at], list.lines[at], job, list, decided, replacements)
    }

    invariant every at: Int {
      if search.left.has(at) { left.has(at) }
    }

    listed = line.part
    trail = decisions.follow(replacements, listed, unit, decided.get(listed) else Decisions())
    if unit.year is none { search.add_line(listed, trail) }
    Trail { possible, steps, answers, fits } = take trail

    // There's no point in asking about numbers that can't be had.
    is_worth_asking = possible.any(part => is_supplied(part) and not fits.has(part))
    asked = ask(job, unit, listed, steps, answers, part => is_worth_asking and not fits.has(part))
    for _, question in take asked {
      @doubts += question.doubts.size
      @questions.push(question)
    }

    // Each replacement is looked at, and each step's new number is looked for among the others.
    @work += possible.sum(part => replacements.of(part).size) + steps.size * possible.size
    @needs.push(Need { job, bench: list.bench, listed, quantity: line.quantity, fits })
    @numbers += possible.size
    if @numbers > max_numbers
        or @questions.size > max_questions
        or @doubts > max_doubts
        or @work > max_work {
      fail BatchTooLarge {}
    }
  }

  if unit.year is none {
    if search.has_conflict(@needs[start..], unit.model, replacements) { @year_conflicts.push(job) }
    @years_left[job] = search.left
  }
}

// Returns a line's questions, by their new numbers. `is_open` says whether a number is one to ask
// about, if it's in doubt and has no answer.
fn ask(
  job: Label,
  unit: Unit,
  listed: Code,
  steps: [read Replacement],
  answers: Answers,
  is_open: fn(Code) -> Bool,
) -> Map<Code, Question> {
  var questions = Map<Code, Question>()
  for step in steps {
    Replacement { old_part, new_part, note, first_year, last_year, .. } = step
    (reason, answer) = (fitting.fit_of(step, unit), answers.get(new_part))
    if answer is none and (reason is :certain or not is_open(new_part)) { continue }

    edit question = questions.get_or_insert_by(new_part, () => Question {
      job,
      unit,
      listed,
      old_part,
      new_part,
      reason,
      note,
      answer,
      first_year,
      last_year,
    })

    if doubts.doubt_about(step, unit) is some(doubt) { question.doubts.put(doubt) }
  }

  questions
}
