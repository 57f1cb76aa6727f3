// What a supplier sells, and which part numbers it has replaced.
import json { Json }
import ./parts { Code, Price, Quantity, Year }

pub data Piece is Json { part: Code, quantity: Quantity = 1 }

pub type Contents = List<Piece> where 1 <= it.size <= 1_000

// One thing that can be ordered, and the pieces that it holds. Unless one of those has its sku, it
// can also go to a job unopened, as one loose piece with that number.
pub data Item is Json { sku: Code, price: Price, contents: Contents }

pub type Note = Text where it.size <= 200

// Says that `new_part` goes in place of `old_part`, and not the other way round. A model or a year
// that's left out sets no limit.
pub data Replacement is Json {
  old_part: Code,
  new_part: Code,
  model: Code?,
  first_year: Year?,
  last_year: Year?,
  is_uncertain: Bool = false,
  note: Note = "",
}

pub data Catalog is Json { items: List<Item>, replacements: List<Replacement> }

// What the catalog counts for in its shop's quota.
pub fn Catalog.entry_count(self) -> Int {
  @items.sum(item => item.contents.size) + @replacements.size
}
