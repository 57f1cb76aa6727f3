// Looks for the cheapest count of each kit. That's a hard problem in general, so the search has a
// budget. It starts with no kits, and never ends on a basket that costs more than that.
//
// It rests on one fact: adding kits never makes another kit worth more.
import ./basket { Basket, Move }

// This bounds the depth of `explore`, and its sum of savings.
const max_explored_kits = 200

// Fills an empty basket, with about `effort` units of its work. Returns true if no basket is
// cheaper, and false if the search was cut short.
pub fn fill(edit cart: Basket, effort: Int) -> Bool {
  // There may not be time to try every kit, so those that could save most come first.
  hopes = List.filled_by(cart.counts.size, kit => cart.most_saving(kit))
  var promising = List<Move>(), is_complete = true
  for kit in hopes.sorted_indexes((one, other) => one > other) {
    alone = cart.best_move(kit, effort / 4) else {
      is_complete = false
      break
    }

    if alone.saving > 0 { promising.push(alone) }
  }

  // One quick pass over all the kits comes first, in case the budget runs out later.
  promising.sort_by_int(move => -move.saving)
  kits = promising.map(move => move.kit)
  for kit in kits {
    best = cart.best_move(kit, effort / 2) else break
    cart.set_count(kit, best.count)
  }

  var kits_in_pool = List.filled(cart.pool_count(), List<Size>())
  for kit in kits {
    for pool in cart.pools_of(kit) { kits_in_pool[pool].push(kit) }
  }

  // Groups that share no pool are searched apart. What a small one leaves of its share of the
  // budget goes to the larger ones.
  is_promising = Set.of(kits)
  groups = basket.connect(cart.counts.size, kits_in_pool)
    .filter(group => is_promising.has(group[0]))
    .sorted_by(group => group.size)
  var kits_left = kits.size
  for group in groups {
    limit = cart.work + (effort - cart.work) * group.size / kits_left
    kits_left -= group.size
    members = group.map(kit => Size(kit))
    improve(edit cart, members, kits_in_pool, limit)
    if not try_all(edit cart, members, limit) { is_complete = false }
  }

  is_complete
}

type Counts = List<(Size, Size)>  // Some kits, each with its count.

fn counts_of(cart: Basket, kits: [Size]) -> Counts { kits.map(kit => (kit, cart.counts[kit])) }

fn restore(edit cart: Basket, counts: Counts) {
  for (kit, count) in counts { cart.set_count(kit, count) }
}

// Makes the move that saves most among these kits, until none saves anything.
fn descend(edit cart: Basket, kits: [Size], limit: Int) {
  loop {
    var best: Move? = none
    for kit in kits {
      move = cart.best_move(kit, limit) else break
      if move.saving > (best?.saving else 0) { best = move }
    }

    chosen = best else return
    cart.set_count(chosen.kit, chosen.count)
  }
}

// Forces each kit up or down and lets its rivals adjust, keeping whatever comes out cheaper. That
// finds swaps, such as one large kit for two small ones, which no single move would.
fn improve(edit cart: Basket, group: [Size], kits_in_pool: [List<Size>], limit: Int) {
  loop {
    cost = cart.cost
    for kit in group {
      if cart.work > limit { return }
      rivals = Set.of(cart.pools_of(kit).flat_map(pool => kits_in_pool[pool]))
        .keys()
        .filter(it => it != kit)
      count = cart.counts[kit]
      try_count(edit cart, kit, count + 1, rivals, limit)
      if count > 0 { try_count(edit cart, kit, count - 1, rivals, limit) }
      if count > 1 { try_count(edit cart, kit, 0, rivals, limit) }
    }

    if cart.cost == cost { return }
  }
}

fn try_count(edit cart: Basket, kit: Size, count: Size, rivals: [Size], limit: Int) {
  affected = rivals + [kit]
  (cost, counts) = (cart.cost, counts_of(cart, affected))
  cart.set_count(kit, count)
  descend(edit cart, rivals, limit)
  descend(edit cart, affected, limit)
  if cart.cost >= cost { restore(edit cart, counts) }
}

type Best { group: [Size], cost: Int, counts: Counts }

// Leaves the group at the cheapest counts that it finds, and returns whether it ruled out all
// others.
fn try_all(edit cart: Basket, group: [Size], limit: Int) -> Bool {
  if group.size > max_explored_kits or cart.work > limit { return false }

  var best = Best { group, cost: cart.cost, counts: counts_of(cart, group) }
  for kit in group { cart.set_count(kit, 0) }
  is_complete = explore(edit cart, group, edit best, limit)
  restore(edit cart, best.counts)
  is_complete
}

// Tries every way of adding these kits that could beat `best`. Returns false if the budget ran out.
// allow(may-not-terminate): each level has fewer kits, and the first has at most 200.
fn explore(edit cart: Basket, kits: [Size], edit best: Best, limit: Int) -> Bool {
  if cart.cost < best.cost {
    best.cost = cart.cost
    best.counts = counts_of(cart, best.group)
  }

  var moves = List<Move>()
  for kit in kits {
    move = cart.best_move(kit, limit) else return false
    if move.saving > 0 { moves.push(move) }
  }

  moves.sort_by_int(move => -move.saving)
  candidates = moves.map(move => move.kit)

  // Together, kits save no more than the sum of what each saves alone.
  var possible = moves.sum(move => move.saving)
  for at, move in moves {
    if cart.cost - possible >= best.cost { break }
    for count in reverse 1..=move.count {
      if cart.work > limit { return false }
      cart.set_count(move.kit, count)
      if not explore(edit cart, candidates[at + 1..], edit best, limit) { return false }
    }

    cart.set_count(move.kit, 0)
    possible -= move.saving
  }

  true
}
