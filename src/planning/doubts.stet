// Why a replacement may not fit a unit.
import json { Json }
import ../catalog { Note, Replacement }
import ../parts { Code, Year }
import ../teardown { Unit }
import ./fitting { Fit }

// What the owner is shown of one uncertain replacement. It doesn't name the supplier, so those who
// say the same thing raise one doubt between them.
pub data Doubt { old_part: Code, first_year: Year?, last_year: Year?, reason: Fit, note: Note }

pub Doubt is Json { writes_null = true }

pub fn doubt_about(replacement: Replacement, unit: Unit) -> Doubt? {
  claim (result is none)
    == (fitting.excludes(replacement, unit) or fitting.vouches_for(replacement, unit))
  claim if result is some(doubt) {
    doubt.old_part == replacement.old_part
      and doubt.first_year == replacement.first_year
      and doubt.last_year == replacement.last_year
      and doubt.note == replacement.note
      and doubt.reason == if replacement.is_uncertain { :supplier_unsure } else { :year_unknown }
  }

  reason = fitting.fit_of(replacement, unit)
  if reason is :certain | :wrong_unit { return none }
  Replacement { old_part, first_year, last_year, note, .. } = replacement
  Doubt { old_part, first_year, last_year, reason, note }
}
