// A proposal as the owner sees it: its plan, and what they have to settle before accepting it.
import json { Json }
import ./parts { Code, Label, Year }
import ./plan_view { PlanView }
import ./planning/doubts { Doubt }
import ./planning/fitting { Fit }
import ./planning/review { Question }
import ./state { Proposal }

pub data QuestionView {
  number: Int,
  job: Label,
  model: Code,
  year: Year?,
  listed: Code,
  old_part: Code,
  new_part: Code,
  first_year: Year?,
  last_year: Year?,
  reason: Fit,
  note: Text,
  doubts: List<Doubt>,
  is_approved: Bool?,
}

pub QuestionView is Json { writes_null = true }

pub data ProposalView is Json {
  id: Text,
  is_current: Bool,
  uncertain_fits: List<QuestionView>,
  year_conflicts: List<Label>,
  plan: PlanView,
}

pub fn view_of(id: Str, proposal: Proposal, is_current: Bool) -> ProposalView {
  uncertain_fits = List.filled_by(proposal.questions.size, number => {
    Question {
      job,
      unit,
      listed,
      old_part,
      new_part,
      first_year,
      last_year,
      reason,
      note,
      doubts,
      answer,
    } = proposal.questions[number]

    (model, year) = (unit.model, unit.year)
    QuestionView {
      number,
      job,
      model,
      year,
      listed,
      old_part,
      new_part,
      first_year,
      last_year,
      reason,
      note,
      doubts: doubts.keys(),
      is_approved: answer,
    }
  })

  ProposalView {
    id,
    is_current,
    uncertain_fits,
    year_conflicts: proposal.year_conflicts,
    plan: plan_view.view_of(proposal.plan),
  }
}
