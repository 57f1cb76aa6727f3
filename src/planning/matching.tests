import random

test "an earlier want moves over to make room for a later one" {
  sharing = Network([[0, 1], [0]], 2).share([2, 3], [3, 1])
  expect sharing.links.map(link => link.count) == [1, 1, 2]
  expect sharing.unmet == [0, 1] and sharing.left == [0, 0]
}

test "a want gets the supply that it prefers" {
  expect Network([[1, 0]], 2).share([1], [5, 5]).left == [5, 4]
}

test "making room doesn't move more pieces to a reserve than it has to" {
  sharing = Network([[0, 2], [0, 1], [1]], 3).share([2, 2, 2], [3, 1, 2], reserves: 2)
  expect sharing.left[0] == 0
}

type Few = Int where 0 <= it <= 4
data Want { count: Few, accepts: [Bool; 4] }
type Wants = List<Want> where it.size <= 6

fn network_of(wants: [Want]) -> Network {
  accepted = wants.map(want => List.filled_by(4, at => Size(at)).filter(at => want.accepts[at]))
  Network { ..Network(accepted, 4), first_survey: each(0, 1_000_000) }
}

// The most that these wants can be given, by the max-flow min-cut theorem: each piece comes from
// one of any set of supplies, or else goes to a want that accepts one outside that set.
fn most_possible(wants: [Want], held: [Size]) -> Int {
  var most = Int.max_value()
  for set in 0..16 {
    inside = List.filled_by(4, supply => ((set >> supply) & 1) == 1)
    from_inside = List.filled_by(4, supply => if inside[supply] { held[supply] } else { 0 }).sum()
    others =
      wants.filter(want => [0, 1, 2, 3].any(supply => want.accepts[supply] and not inside[supply]))
    most = min(most, from_inside + others.sum(want => Int(want.count)))
  }

  most
}

test "the first wants always get as much as they could have alone" (
  wants: Wants,
  counts: [Few; 4],
) {
  held = counts.map(count => Size(count))
  wanted = wants.map(want => Size(want.count))
  sharing = network_of(wants).share(wanted, held)
  expect sharing.links.all(link => wants[link.want].accepts[link.supply])
  for first in 0..=wants.size {
    expect wanted[..first].sum() - sharing.unmet[..first].sum()
      == most_possible(wants[..first], held)
  }
}

test "reserves give only what the other supplies can't" (wants: Wants, counts: [Few; 4]) {
  held = counts.map(count => Size(count))
  wanted = wants.map(want => Size(want.count))
  sharing = network_of(wants).share(wanted, held, reserves: 2)
  expect held.sum() - sharing.left.sum() == most_possible(wants, held)
  expect held[..2].sum() - sharing.left[..2].sum() == most_possible(wants, [held[0], held[1], 0, 0])
}

test "surveys leave each want with as much, for far less work in a crowded network" {
  var rng = random.new(each(0..3))
  size = 2_000
  accepted = List.filled_by(size, _ => List.filled_by(3, _ => Size(rng.below(size))))
  (wanted, held) =
    (List.filled_by(size, _ => Size(500 + rng.below(500))), List.filled(size, Size(780)))
  blind = Network { ..Network(accepted, size), first_survey: Int.max_value() }.share(wanted, held)
  guided = Network { ..Network(accepted, size), first_survey: 0 }.share(wanted, held)
  expect guided.unmet == blind.unmet and 3 * guided.work < blind.work
}
