// Shows that no way of sharing out the shelf leaves less to buy, without trying them all.
//
// Give each part a value, and charge the lines that much for a piece from the shelf. A piece then
// costs its line at least the lowest of its price and the values of the parts that fit. The charges
// come to at most the whole shelf's value, so the rest is a floor under what's bought. That's true
// for any values, so finding good ones needs no proof.
import ../parts { Code }
import ./plan { Line, Need, Pick }
import ./promises { promised, promised_to }

pub type Values = Map<Code, Size>

// `other` covers the same pieces of the same needs, and takes no more than the shelf has.
pub spec fn is_another_way(other: [Line], lines: [Line], shelf: Map<Code, Size>) -> Bool {
  other.size == lines.size
    and (every at, line in other {
      line.need == lines[at].need
        and line.unavailable == lines[at].unavailable
        and line.is_covered()
    })
    and every part: Code { promised(other, :shelf, part) <= (shelf.get(part) else 0) }
}

pub spec fn cost_of(lines: [Line], price: fn(Need) -> Int) -> Int {
  lines.sum(line => bought(line.picks) * price(line.need))
}

spec fn bought(picks: [Pick]) -> Int {
  picks.sum(pick => if pick.source is :shelf { 0 } else { pick.count })
}

pub fn least_cost(
  lines: [Line],
  shelf: Map<Code, Size>,
  values: Values,
  price: fn(Need) -> Int,
) -> i128 {
  claim every other: List<Line> {
    if is_another_way(other, lines, shelf) { result <= cost_of(other, price) }
  }

  rates = lines.map(line => lowest_rate(line.need, values, price(line.need)))
  least = charge(lines, rates) - value_of_shelf(shelf, values)
  prove every other: List<Line> {
    if is_another_way(other, lines, shelf) { least <= cost_of(other, price) }
  } by {
    lines_pay_their_rates(other, lines, rates, values, price, lines.size)
    sum_le(
      values.entry_list(),
      it => it.value * promised(other, :shelf, it.key),
      it => it.value * (shelf.get(it.key) else 0),
    )
  }

  least
}

spec fn is_rate(rate: Int, need: Need, values: Values, price: Int) -> Bool {
  rate <= price and every part in need.fits { rate <= (values.get(part) else 0) }
}

fn lowest_rate(need: Need, values: Values, price: Int) -> Int {
  claim is_rate(result, need, values, price)

  var rate = price
  for part in need.fits { rate = min(rate, values.get(part) else 0) }
  rate
}

spec fn charged(lines: [Line], rates: [Int], count: Int) -> Int {
  require 0 <= count <= min(lines.size, rates.size)

  if count == 0 { return 0 }
  line = lines[count - 1]
  charged(lines, rates, count - 1) + (line.need.quantity - line.unavailable) * rates[count - 1]
}

fn charge(lines: [Line], rates: [Int]) -> i128 {
  require lines.size == rates.size
  claim result == charged(lines, rates, lines.size)

  var total: i128 = 0
  for at, line in lines {
    total += i128(line.need.quantity - line.unavailable) * rates[at]
  }

  total
}

fn value_of_shelf(shelf: Map<Code, Size>, values: Values) -> i128 {
  claim result == values.entry_list().sum(it => it.value * (shelf.get(it.key) else 0))

  values.entry_list().sum(it => i128(it.value) * (shelf.get(it.key) else 0))
}

proof fn lines_pay_their_rates(
  other: [Line],
  lines: [Line],
  rates: [Int],
  values: Values,
  price: fn(Need) -> Int,
  count: Int,
) {
  require 0 <= count <= other.size, other.size == lines.size, lines.size == rates.size
  require every at, line in other {
    line.need == lines[at].need
      and line.unavailable == lines[at].unavailable
      and line.is_covered()
      and is_rate(rates[at], line.need, values, price(line.need))
  }

  claim charged(lines, rates, count)
    <= cost_of(other[..count], price)
      + values.entry_list().sum(it => it.value * promised(other[..count], :shelf, it.key))

  if count > 0 {
    line = other[count - 1]
    lines_pay_their_rates(other, lines, rates, values, price, count - 1)
    picks_pay_their_rate(line.picks, rates[count - 1], values, price(line.need))
    prove values.entry_list().sum(it => it.value * promised(other[..count], :shelf, it.key))
      == values.entry_list().sum(it => it.value * promised(other[..count - 1], :shelf, it.key))
        + values.entry_list().sum(it => it.value * promised_to(line.picks, :shelf, it.key))
  }
}

proof fn picks_pay_their_rate(picks: [Pick], rate: Int, values: Values, price: Int) {
  require rate <= price, every pick in picks { rate <= (values.get(pick.part) else 0) }
  claim picks.sum(pick => pick.count) * rate
    <= bought(picks) * price
      + values.entry_list().sum(it => it.value * promised_to(picks, :shelf, it.key))

  if picks.last() is some(last) {
    earlier = picks[..picks.size - 1]
    picks_pay_their_rate(earlier, rate, values, price)
    taken = if last.source is :shelf { last.count } else { 0 }
    prove values.entry_list().sum(it => it.value * promised_to(picks, :shelf, it.key))
      == values.entry_list().sum(it => it.value * promised_to(earlier, :shelf, it.key))
        + values.entry_list().sum(it => if it.key == last.part { it.value * taken } else { 0 })
    prove values.entry_list().sum(it => if it.key == last.part { it.value * taken } else { 0 })
      >= (values.get(last.part) else 0) * taken
  }
}
