// The rows that earlier builds saved, oldest first, and how each becomes the next version.
part of state

import ./planning/fitting { Answers }

// A shop's revision starts at 0 and only rises, so a proposal with this one is stale for good.
const stale_revision = -1

// From before an approval recorded the doubts that the owner saw, so only its rejections are kept.
data OpenJobV1 { author: Text, teardown: Teardown, answers: Map<Code, Answers> = Map() }
pub OpenJobV1 is store.Row

pub OpenJob is store.Row {
  version = 2
  fn upgrade(take old: OpenJobV1) -> OpenJob {
    var answers = Map<Code, Decisions>()
    for listed, given in old.answers {
      for new_part, is_approved in given {
        if not is_approved {
          answers.get_or_insert(listed, Map()).put(new_part, :rejected)
        }
      }
    }

    OpenJob { author: old.author, teardown: old.teardown, answers }
  }
}

// From the same builds. It's stale if it was planned from any of those approvals.
data ProposalV1 { revision: Int, plan: Plan, questions: List<Question> }
pub ProposalV1 is store.Row

pub ProposalV2 is store.Row {
  version = 2
  fn upgrade(take old: ProposalV1) -> ProposalV2 {
    has_approval = old.questions.any(it => it.answer == true)
    revision = if has_approval { stale_revision } else { old.revision }
    ProposalV2 { revision, plan: old.plan, questions: old.questions }
  }
}

// From before back orders. It doesn't say which years its jobs would have left, so it's stale.
data ProposalV2 {
  revision: Int,
  plan: Plan,
  questions: List<Question>,
  year_conflicts: List<Label> = [],
}

pub Proposal is store.Row {
  version = 3
  fn upgrade(take old: ProposalV2) -> Proposal {
    _ = old.revision
    Proposal {
      revision: stale_revision,
      plan: old.plan,
      questions: old.questions,
      year_conflicts: old.year_conflicts,
    }
  }
}
