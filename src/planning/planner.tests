import random
import ../parts { Price, Quantity }
import ./plan { Pick }
import ./samples { counts, market_of, needs_of }

fn plan_for(wanted: [(Text, Quantity)], shelf: Str, prices: [(Text, Price)]) -> Plan {
  make_plan(needs_of(wanted), counts(shelf), market_of(prices))
}

fn Plan.order(self) -> Text {
  @purchases.map(purchase => "{purchase.count} {purchase.offer.sku}").join(", ")
}

test "the shelf is used first, then the cheapest number that fits, and the rest is unavailable" {
  made = plan_for([("AB", 3), ("C", 2)], "ACD", [("A", 9), ("B", 7), ("D", 1)])
  expect made.lines[0].picks == [
    Pick { source: :shelf, part: "A", count: 1 },
    Pick { source: :purchase(0), part: "B", count: 2 },
  ]
  expect made.lines[1].picks == [Pick { source: :shelf, part: "C", count: 1 }]
  expect made.lines.map(line => line.unavailable) == [0, 1]
  expect made.order() == "2 B" and made.total() == 14 and made.loose_total == 14
}

test "a piece on the shelf goes to what nobody sells, and then where it saves most" {
  wanted: List<(Text, Quantity)> = [("AS", 1), ("BS", 1), ("KS", 1), ("US", 1)]
  prices: List<(Text, Price)> = [("A", 1), ("B", 50), ("KK", 5)]
  expect plan_for(wanted, "S", prices).order() == "1 A, 1 B, 1 KK"
  expect plan_for(wanted, "SS", prices).order() == "1 A, 1 KK"
  expect plan_for(wanted, "SSS", prices).order() == "1 A"
}

test "a part that's only sold in a kit is bought in one, which jobs share" {
  made = plan_for([("A", 1), ("A", 2), ("B", 1)], "", [("AAB", 30)])
  expect made.order() == "2 AAB" and made.loose_total is none
  expect made.lines.map(line => line.ordered()) == [1, 2, 1]
}

expect plan_for([], "A", [("A", 1)]).total() == 0

test "a kit that no one job would pay for is split between two" {
  prices: List<(Text, Price)> = [("A", 10), ("B", 10), ("ABC", 15)]
  expect plan_for([("A", 1)], "", prices).order() == "1 A"
  made = plan_for([("A", 1), ("B", 2)], "", prices)
  expect made.order() == "1 B, 1 ABC" and made.total() == 25 and made.loose_total == 30
}

test "what's on the shelf doesn't count toward a kit" {
  expect plan_for([("A", 1), ("B", 1)], "A", [("A", 10), ("B", 10), ("AB", 15)]).order() == "1 B"
}

test "an old number on the shelf goes to the unit that the kit's new one doesn't fit" {
  made = plan_for([("AN", 1), ("A", 1), ("B", 1)], "A", [("A", 10), ("B", 10), ("BN", 12)])
  expect made.order() == "1 BN" and made.loose_total == 20
  expect made.lines[1].picks == [Pick { source: :shelf, part: "A", count: 1 }]
}

test "a kit's new number serves only the unit that it fits" {
  made = plan_for([("A", 1), ("AN", 1)], "", [("A", 10), ("NN", 5)])
  expect made.lines.map(line => line.picks[0].part) == ["A", "N"] and made.total() == 15
}

expect plan_for([("A", 1), ("B", 1)], "", [("A", 5), ("B", 5), ("AB", 10)]).order() == "1 A, 1 B"
expect plan_for([("A", 23)], "", [("A", 2), ("AAAAAAAAAA", 9)]).order() == "3 A, 2 AAAAAAAAAA"

test "with no time to search, a part that's only in kits still comes in the cheapest way" {
  offers = market_of([("AB", 10), ("AAAAAAAAAA", 12)])
  expect make_plan(needs_of([("A", 20)]), Map(), offers, effort: -4).order() == "2 AAAAAAAAAA"
  expect make_plan(needs_of([("A", 1)]), Map(), offers, effort: -4).order() == "1 AB"
}

test "with no time to search, nothing is bought loose that a kit has to spare" {
  offers = market_of([("AB", 9), ("A", 50)])
  expect make_plan(needs_of([("A", 1), ("B", 1)]), Map(), offers, effort: -4).order() == "1 AB"
}

// The rest of this file compares the planner with a model that tries everything, in small shops.
type Part = a | b | c | d
type Parts = List<Part> where 1 <= it.size <= 3
type Dollars = Int where 0 <= it <= 20
type Pair = Int where 1 <= it <= 2
type Wanted = List<(Parts, Pair)> where it.size <= 4
type Shelf = List<Part> where it.size <= 3
type Prices = List<(Parts, Dollars)> where it.size <= 6

fn letters(list: [Part]) -> Text { list.map(part => part.name.upper_ascii()).join("") }

fn small_plan(wanted: Wanted, shelf: Shelf, prices: Prices, effort: Int) -> Plan {
  needs =
    needs_of(wanted.map(((fits, quantity)) => (letters(Set.of(fits).keys()), Quantity(quantity))))
  offers =
    market_of(prices.map(((contents, dollars)) => (letters(contents), Price.units(dollars * 100))))
  make_plan(needs, counts(letters(shelf)), offers, effort)
}

// The most of these pieces, each given as the parts that fit it, that `held` can cover.
fn most_covered(pieces: [Parts], held: [Part]) -> Int {
  if pieces.is_empty() { return 0 }
  var most = most_covered(pieces[1..], held)
  for at, part in held {
    if pieces[0].has(part) {
      most = max(most, 1 + most_covered(pieces[1..], held[..at] + held[at + 1..]))
    }
  }

  most
}

// The least that covers these pieces. Each is a spare, from the shelf or a purchase, or opens a new
// one.
fn least_cost(pieces: [Parts], spare: [Part], prices: Prices, edit known: Map<Text, Int>) -> Int {
  if pieces.is_empty() { return 0 }
  key = "{pieces.size} {letters(spare.sorted_by(part => Int(part)))}"
  if known.get(key) is some(cost) { return cost }

  var least = 1_000_000, options: List<(List<Part>, Int)> = [([], 0)]
  for (contents, dollars) in prices { options.push((contents, dollars)) }
  for (contents, dollars) in options {
    held = spare + contents
    for part in pieces[0] {
      at = held.find(part) else continue
      least = min(
        least,
        dollars + least_cost(pieces[1..], held[..at] + held[at + 1..], prices, edit known),
      )
    }
  }

  known[key] = least
  least
}

fn pieces_of(wanted: Wanted, count_of: fn(Size) -> Int) -> List<Parts> {
  List.filled_by(wanted.size, at => List.filled(count_of(at), wanted[at].0)).join([])
}

// The shelf covers all that it can, and nothing is cheaper than the order.
fn expect_best_plan(wanted: Wanted, shelf: Shelf, prices: Prices) {
  made = small_plan(wanted, shelf, prices, full_effort)
  from_shelf = made.lines.sum(line => line.need.quantity - line.ordered() - line.unavailable)
  expect from_shelf == most_covered(pieces_of(wanted, at => wanted[at].1), shelf)

  unsold = pieces_of(wanted, at => wanted[at].1)
    .filter(fits => not prices.any(((contents, _)) => contents.any(part => fits.has(part))))
  expect made.lines.sum(line => line.unavailable) == unsold.size - most_covered(unsold, shelf)

  var known = Map<Text, Int>()
  covered = pieces_of(wanted, at => wanted[at].1 - made.lines[at].unavailable)
  expect made.is_cheapest
    and made.total().units == 100 * least_cost(covered, shelf, prices, edit known)

  loose: Prices = prices.filter(((contents, _)) => contents.size == 1)
  known.clear()
  loose_cost = least_cost(covered, shelf, loose, edit known)
  expect made.loose_total?.units
    == if loose_cost < 1_000_000 { some(100 * loose_cost) } else { none }
}

test "a plan is as good as the model's" (wanted: Wanted, shelf: Shelf, prices: Prices) {
  expect_best_plan(wanted, shelf, prices)
}

fn some_parts(edit rng: random.Rng, count: Size) -> Parts {
  Parts(List.filled_by(count, _ => Part.all[rng.below(4)]))
}

// Generated shops seldom have several kits that are nearly worth the same, so these all do.
test "a plan is as good as the model's when kits compete" {
  var rng = random.new(each(0..200))
  wanted = List.filled_by(4, _ => (some_parts(edit rng, 1 + rng.below(2)), Pair(1 + rng.below(2))))
  prices = List.filled_by(6, at => {
    size = 1 + at / 2
    (some_parts(edit rng, size), Dollars(2 + 3 * size + rng.below(4)))
  })

  expect_best_plan(Wanted(wanted), Shelf(some_parts(edit rng, 1)), Prices(prices))
}

type Effort = Int where 0 <= it <= 1_000

test "a plan passes its audit however early the search stops" (
  wanted: Wanted,
  shelf: Shelf,
  prices: Prices,
  effort: Effort,
) {
  hurried = small_plan(wanted, shelf, prices, effort)
  best = small_plan(wanted, shelf, prices, full_effort)
  expect hurried.total() >= best.total()
  if hurried.is_cheapest { expect hurried.total() == best.total() }
}

fn some_letters(edit rng: random.Rng, most: Size) -> Text {
  List.filled_by(1 + rng.below(most), _ => "{Char(u8('A' + rng.below(12)))}").join("")
}

data LargerShop { needs: List<Need>, shelf: Map<Code, Size>, prices: List<(Text, Price)> }

// Few prices make many ties, and few offers leave parts that are only in kits, or not sold at all.
fn larger_shop(edit rng: random.Rng) -> LargerShop {
  wanted = List.filled_by(1 + rng.below(14), _ => {
    fits = counts(some_letters(edit rng, 3)).keys().map(part => Text(part)).join("")
    (fits, Quantity(1 + rng.below(5)))
  })

  prices = List.filled_by(rng.below(20), _ => {
    contents = some_letters(edit rng, if rng.below(3) == 0 { 1 } else { 8 })
    (contents, Price.units(rng.below(3 + 2 * contents.size)))
  })

  LargerShop { needs: needs_of(wanted), shelf: counts(some_letters(edit rng, 16)), prices }
}

const short_efforts = [-4, 300, 3_000, 30_000]

// The audit fails a proposal with 500, so it mustn't ask for more than a hurried planner gives.
test "a shop that's too large for the model passes the audit, at any budget" (seed: u32) {
  var rng = random.new(seed)
  LargerShop { needs, shelf, prices } = larger_shop(edit rng)
  offers = market_of(prices)
  plans = short_efforts.map(effort => draft(needs, shelf, offers, effort))
  for made in plans {
    expect audit.passes(made, needs, shelf, offers)
    if made.is_cheapest { expect plans.all(other => made.total() <= other.total()) }
  }
}

// A shop's offers come in the order of their suppliers' names, and then of each catalog.
test "an order costs the same however the offers are arranged, at any budget" (seed: u32) {
  var rng = random.new(seed)
  LargerShop { needs, shelf, prices } = larger_shop(edit rng)
  var shuffled = copy prices
  rng.shuffle(edit shuffled)
  for effort in short_efforts {
    made = draft(needs, shelf, market_of(prices), effort)
    other = draft(needs, shelf, market_of(shuffled), effort)
    expect made.total() == other.total() and made.is_cheapest == other.is_cheapest
  }
}

test "a search with time for few kits tries the best, whatever makes the others look good" {
  // They're cheaper, or larger, or are mostly for what's on the shelf.
  (filler, price) = each(("", Price(1)), ("ZYXWVUTSRQ", Price(9)), ("EFGHIJ", Price(9)))
  var prices = List.filled_by(25, at => ("A".repeat(2 + at) + filler, price))
  prices.insert(each(0, 25), ("ABCD", 12))
  prices.append("ABCDEFGHIJ".char_list().map(part => ("{part}", Price(10))))

  needs = needs_of("ABCDEFGHIJ".char_list().map(part => ("{part}", Quantity(2))))
  made = make_plan(needs, counts("EFGHIJ".repeat(2)), market_of(prices), effort: 200)
  expect made.order() == "2 ABCD" and not made.is_cheapest
}
