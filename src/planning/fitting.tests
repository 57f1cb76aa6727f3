import ../parts { Year }

fn swap_for(old_part: Code, new_part: Code) -> Replacement {
  Replacement { old_part, new_part, model: none, first_year: none, last_year: none }
}

fn index(replacements: [Replacement]) -> Replacements {
  var all = Replacements()
  for replacement in replacements { all.add(replacement) }
  all
}

fn unit_of(model: Code, year: Year?) -> Unit { Unit { model, year } }

// A is now B in any 4L60E, and B is now C in those from 1997 to 2003. C may be replaced by D, which
// is now E.
fn chain() -> Replacements {
  index([
    Replacement { ..swap_for("A", "B"), model: "4L60E" },
    Replacement { ..swap_for("B", "C"), first_year: 1997, last_year: 2003 },
    Replacement { ..swap_for("C", "D"), is_uncertain: true },
    swap_for("D", "E"),
  ])
}

fn fits(model: Code, year: Year?, answers: [(Code, Bool)] = []) -> Text {
  found = chain().fitting("A", unit_of(model, year), Map.of_pairs(answers))
  found.map(part => Text(part)).join("")
}

test "a chain is followed as far as it applies to the model and the year" {
  expect fits("4L60E", each(1997, 2003)) == "ABC"
  expect fits("4L60E", each(1996, 2004)) == "AB"
  expect fits("4L80E", 2000) == "A"
}

test "an uncertain fit is used only once it's approved" {
  expect fits("4L60E", 2000, [("D", true)]) == "ABCDE"
  expect fits("4L60E", 2000, [("D", false)]) == "ABC"
  expect fits("4L60E", none) == "AB"
  expect fits("4L60E", none, [("C", true)]) == "ABC"
}

expect fits("4L60E", 2004, [("C", true), ("D", true)]) == "AB"       // Approval can't beat a limit.
expect fits("4L60E", 2000, [("B", false)]) == "A"                    // A rejection ends the chain.
expect chain().fitting("B", unit_of("4L60E", 1990), Map()) == ["B"]  // It never goes backward.

test "replacements may branch and go round in a circle" {
  circle = index([swap_for("A", "B"), swap_for("A", "C"), swap_for("B", "C"), swap_for("C", "A")])
  expect circle.fitting("B", unit_of("48RE", none), Map()) == ["B", "C", "A"]
}

test "a chain that's too long fails, and isn't cut short" {
  long = index(List.filled_by(100, n => swap_for(Code("{n}"), Code("{n + 1}"))))
  expect long.fitting("1", unit_of("48RE", none), Map()).size == 100
  expect long.fitting("0", unit_of("48RE", none), Map()) fails TooManyNumbers {}
}
