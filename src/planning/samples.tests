// Short ways to write the planner's inputs. Each letter is one piece of the part with that number.
import ../catalog { Contents, Piece }
import ../parts { Code, Price, Quantity }
import ./market { Market, Offer }

pub fn codes(letters: Str) -> List<Code> { letters.char_list().map(letter => Code("{letter}")) }

pub fn counts(letters: Str) -> Map<Code, Size> {
  var tally = Map<Code, Size>()
  for part in codes(letters) { tally.get_or_insert(part, 0) += 1 }
  tally
}

// Each offer's letters are also its item number.
pub fn market_of(prices: [(Text, Price)]) -> Market {
  var all = Market()
  for (letters, price) in prices {
    contents = counts(letters).map((part, count) => Piece { part, quantity: Quantity(count) })
    all.add(Offer { supplier: "ACME", sku: Code(letters), price, contents: Contents(contents) })
  }

  all
}
