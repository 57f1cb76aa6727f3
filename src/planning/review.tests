import ../catalog { Piece, Replacement }
import ./decisions { Decision }
import ./doubts { Doubt }
import ./samples { codes }

// Each pair of letters is a replacement, which is uncertain if it ends in a question mark.
fn replacements_of(chain: Str) -> Replacements {
  var replacements = Replacements()
  for word in chain.words() {
    numbers = codes(word)
    replacements.add(Replacement {
      old_part: numbers[0],
      new_part: numbers[1],
      model: none,
      first_year: none,
      last_year: none,
      is_uncertain: word.ends_with("?"),
    })
  }

  replacements
}

// The owner saw that it's uncertain as a replacement for each of these numbers.
fn approval_from(letters: Str) -> Decision {
  :approved(Frozen.of(Set.of(codes(letters).map(old_part => Doubt {
    old_part,
    first_year: none,
    last_year: none,
    reason: :supplier_unsure,
    note: "",
  }))))
}

// The job lists A.
fn findings_for(chain: Str, supplied: Str, answers: [(Code, Decision)] = []) -> Findings {
  list = Teardown {
    bench: "1",
    unit: Unit { model: "48RE", year: 2004 },
    lines: [Piece { part: "A" }],
  }

  given = Map.of_pairs([(Code("A"), Map.of_pairs(answers))])
  var found = Findings()
  found.add_job(
    "7",
    list,
    given,
    years.all_years(),
    replacements_of(chain),
    part => codes(supplied).has(part),
  )
  found
}

fn Findings.asks_about(self) -> List<Code> { @questions.map(question => question.new_part) }

test "all the uncertain steps of a chain are asked about at once, and none is used meanwhile" {
  found = findings_for("AB BC? CD DE?", "E")
  expect found.asks_about() == codes("CE") and found.needs[0].fits == codes("AB")
  expect found.questions[0].old_part == "B" and found.questions[0].reason == :supplier_unsure
}

test "an answer is still shown, and a rejection drops the questions beyond it" {
  approved = findings_for("AB? BC?", "C", [("B", approval_from("A"))])
  expect approved.questions.map(it => it.answer) == [true, none]
    and approved.needs[0].fits == codes("AB")
  rejected = findings_for("AB? BC?", "C", [("B", :rejected)])
  expect rejected.questions.map(it => it.answer) == [false] and rejected.needs[0].fits == codes("A")
}

test "an approval lapses for a doubt on a way that a rejection had closed" {
  chain = "AB? AC? BC?"
  closed = findings_for(chain, "C", [("B", :rejected), ("C", approval_from("A"))])
  expect closed.needs[0].fits == codes("AC")
  opened = findings_for(chain, "C", [("B", approval_from("A")), ("C", approval_from("A"))])
  expect opened.needs[0].fits == codes("AB")
    and opened.questions.map(it => it.answer) == [true, none]
}

test "an approval is kept with fewer doubts, or none" {
  found = findings_for(each("AC?", "AB BC?", "AC"), "C", [("C", approval_from("AB"))])
  expect found.questions.map(it => it.answer) == [true] and found.needs[0].fits.has("C")
}

expect findings_for("AB?", "A").questions.is_empty()        // Nobody has B.
expect findings_for("AB? AC CB", "B").questions.is_empty()  // B is certain by another way.
expect findings_for("AB? AB? BA?", "AB").asks_about() == codes("B")

// Each job lists A, which has this many different doubts about B.
fn doubts_fit_in_a_batch(counts: [Size]) -> Bool {
  list = Teardown {
    bench: "1",
    unit: Unit { model: "48RE", year: none },
    lines: [Piece { part: "A" }],
  }

  uncertain = copy replacements_of("AB?").of("A")[0]
  var found = Findings()
  for job, count in counts {
    var replacements = Replacements()
    for note in 0..count {
      replacements.add(Replacement { ..uncertain, note: Note("{note}") })
    }

    replacements.add(Replacement { ..uncertain, note: "0", model: "48RE" })  // It says the same.
    found.add_job(
      Label("{job}"),
      list,
      Map(),
      years.all_years(),
      replacements,
      _ => true,
    ) catch BatchTooLarge(_) {
      return false
    }
  }

  true
}

test "a batch has at most 100,000 doubts, and identical ones count once" {
  expect doubts_fit_in_a_batch([60_000, 40_000])
  expect not doubts_fit_in_a_batch([60_000, 40_001])
}

test "each line is a need, and an answer about one line isn't used for another" {
  lines: List<Piece> = [Piece { part: "A", quantity: 2 }, Piece { part: "B", quantity: 999 }]
  list = Teardown { bench: "Left", unit: Unit { model: "48RE", year: none }, lines }
  given = Map.of_pairs([(Code("B"), Map.of_pairs([(Code("C"), approval_from("B"))]))])
  var found = Findings()
  found.add_job("7", list, given, years.all_years(), replacements_of("AB BC?"), _ => true)
  expect found.needs == [
    Need { job: "7", bench: "Left", listed: "A", quantity: 2, fits: codes("AB") },
    Need { job: "7", bench: "Left", listed: "B", quantity: 999, fits: codes("BC") },
  ]
  expect found.questions.map(it => it.answer) == [none, true]
}
