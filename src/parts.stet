// The names and numbers that the rest of the program is written in.

pub type Money = Decimal(2)

pub const max_price: Money = 1_000_000

pub type Price = Money where 0 <= it <= max_price
pub type Quantity = Int where 1 <= it <= 999
pub type Year = Int where 1900 <= it <= 2200

// A part number, a supplier's item number or a transmission model. Each has one spelling, in
// capitals. Punctuation counts, since 12-345 and 123-45 may be different parts.
pub type Code = distinct Text where is_code(it)

fn is_code(text: Str) -> Bool {
  1 <= text.size <= 40 and text == text.trim() and text.bytes.all(c => c is ' '..='`' | '{'..='~')
}

pub Code is Shown {
  fn text(self) -> Text { Text(self) }
}

pub Code is FromText {
  misfit = "must be 1 to 40 printable ASCII characters"
  fn read(text: Str) -> Code? { Code.of(text.trim().upper_ascii()) }
}

// A job's number or a supplier's name, which also has to work in a path.
pub type Label = distinct Text where is_label(it)

fn is_label(text: Str) -> Bool {
  is_code(text)
    and text[0] != '.'
    and text.bytes.all(c => c is 'A'..='Z' | '0'..='9' | ' ' | '-' | '_' | '.')
}

pub Label is Shown {
  fn text(self) -> Text { Text(self) }
}

pub Label is FromText {
  misfit = "must be 1 to 40 letters, digits, spaces, dashes, underscores or dots"
  fn read(text: Str) -> Label? { Label.of(text.trim().upper_ascii()) }
}

// Returns the position of the first item whose key an earlier item has too.
pub fn find_repeat<T, K: Key + Copy + Owned>(items: [T], key: fn(T) -> K) -> Size? {
  claim (result is none) == items.all_distinct(key)

  var seen = Set<K>()
  for at, item in items {
    invariant items[..at].all_distinct(key)
    invariant every earlier: K {
      seen.has(earlier) == any it in items[..at] { key(it) == earlier }
    }

    if not seen.add(key(item)) { return at }
  }

  none
}

expect Code.read(" 4l60-e ") == Code.read("4L60-E") and Code.read("12-345") != Code.read("123-45")
expect Code.read(each("", " ", "a\nb", "é", "1".repeat(41))) is none
expect Label.read("ro 1042-b") is some(label) and label == "RO 1042-B"
expect Label.read(each("a/b", "..", "50%")) is none
expect find_repeat([1, 2, 3, 2], n => n) == 3 and find_repeat([1, 2], n => n) is none
