// Short ways to write the planner's inputs. Each letter is one piece of the part with that number.
import ../catalog { Contents, Piece }
import ../parts { Code, Label, Price, Quantity }
import ./market { Market, Offer }
import ./plan { Need }

pub fn codes(letters: Str) -> List<Code> { letters.char_list().map(letter => Code("{letter}")) }

pub fn counts(letters: Str) -> Map<Code, Size> {
  var tally = Map<Code, Size>()
  for part in codes(letters) { tally.get_or_insert(part, 0) += 1 }
  tally
}

// Each offer's letters are also its item number.
pub fn market_of(prices: [(Text, Price)]) -> Market {
  var all = Market()
  for (letters, price) in prices {
    contents = counts(letters).map((part, count) => Piece { part, quantity: Quantity(count) })
    all.add(Offer { supplier: "ACME", sku: Code(letters), price, contents: Contents(contents) })
  }

  all
}

// Each need is for a job of its own, and lists the first of the numbers that fit it.
pub fn needs_of(wanted: [(Text, Quantity)]) -> List<Need> {
  List.filled_by(wanted.size, at => {
    (fits, quantity) = (codes(wanted[at].0), wanted[at].1)
    Need { job: Label("{at}"), bench: "1", listed: fits[0], quantity, fits }
  })
}
