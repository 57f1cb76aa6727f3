// Keeps the cost of a batch up to date as kits are put in and taken out. Whatever the kits and the
// shelf don't cover is paid for by the piece. Parts and kits are known by their positions, and
// costs are cents.
import graph { Graph }
import ./matching { Network }

// Pieces that may be any of `parts`, which isn't empty. Each costs `price` if nothing covers it.
pub data Demand { parts: List<Size>, count: Size, price: Int }

pub data Kit { price: Int, contents: List<(Size, Size)> }  // Each part, and its quantity.

// Parts that can stand in for one another, and the demands for them, dearest first. Most pools have
// one part, and changing a kit only reprices the pools that it reaches.
type Pool {
  demands: List<Demand>,
  wanted: List<Size>,
  network: Network,
  held: List<Size>,
  cost: Int = 0,
}

fn Pool.new(take demands: List<Demand>, take held: List<Size>) -> Pool {
  demands.sort_by_int(demand => -demand.price)
  wanted = demands.map(demand => demand.count)
  network = Network(demands.map(demand => demand.parts), held.size)
  var pool = Pool { demands, wanted, network, held }, work = 0
  pool.cost = pool.price_rest(edit work)
  pool
}

// What it costs to buy the pieces that `held` doesn't cover.
fn Pool.price_rest(self, edit work: Int) -> Int {
  if @demands is [only] {
    work += @held.size
    return max(only.count - @held.sum(), 0) * only.price
  }

  sharing = @network.share(@wanted, @held)
  work += 50 + 2 * (sharing.links.size + sharing.work)
  var cost = 0
  for at, unmet in sharing.unmet { cost += unmet * @demands[at].price }
  cost
}

// How many pieces of one part could be used, and the highest price that one could save.
data Outlet { count: Size = 0, price: Int = 0 }

// A kit's pieces of one part, which is at position `slot` in its pool.
data Lot { pool: Size, slot: Size, quantity: Size, outlet: Outlet }

// More than `most` copies would cover nothing new.
type Entry { price: Int, lots: List<Lot>, pools: List<Size>, most: Size }

pub type Basket {
  pools: List<Pool>,
  kits: List<Entry>,
  pub readonly counts: List<Size>,
  pub readonly cost: Int,
  // Grows with the time spent on pricing, but is the same on every machine.
  pub readonly work: Int = 0,
}

// Returns the sets of nodes that these lists tie together.
pub fn connect(node_count: Size, ties: [List<Size>]) -> List<List<Int>> {
  edges = ties.flat_map(nodes => nodes.map(node => (Int(nodes[0]), Int(node))))
  network = Graph.from_edges(node_count, edges) else panic("every node is below the count")
  network.connected_components().to_lists()
}

// Returns a basket with no kits in it. `shelf` has the free pieces of each part.
pub fn Basket.new(demands: [Demand], kits: [Kit], shelf: [Size]) -> Basket {
  families = connect(shelf.size, demands.map(demand => demand.parts))
  var place = List.filled(shelf.size, (Size(0), Size(0)))
  for pool, family in families {
    for slot, part in family { place[part] = (pool, slot) }
  }

  var by_pool = List.filled(families.size, List<Demand>())
  var outlets = List.filled(shelf.size, Outlet {})
  for demand in demands {
    slots = demand.parts.map(part => place[part].1)
    by_pool[place[demand.parts[0]].0].push(Demand { ..demand, parts: slots })
    for part in demand.parts {
      outlets[part].count += demand.count
      outlets[part].price = max(outlets[part].price, demand.price)
    }
  }

  pools =
    List.filled_by(families.size, at => Pool(by_pool[at], families[at].map(part => shelf[part])))
  totals = pools.map(pool => pool.wanted.sum())
  entries = kits.map(kit => {
    lots = kit.contents.map(((part, quantity)) => Lot {
      pool: place[part].0,
      slot: place[part].1,
      quantity,
      outlet: outlets[part],
    })

    most = lots.map(lot => totals[lot.pool].ceil_div(lot.quantity)).max() else 0
    Entry { price: kit.price, lots, pools: Set.of(lots.map(lot => lot.pool)).keys(), most }
  })

  cost = pools.sum(pool => pool.cost)
  Basket { pools, kits: entries, counts: List.filled(kits.size, 0), cost }
}

pub fn Basket.pool_count(self) -> Size { @pools.size }

// Two kits affect each other's worth only if they share a pool.
pub fn Basket.pools_of(self, kit: Size) -> [Size] { @kits[kit].pools }

// Returns the most that adding copies of this kit could save. It's quick, since it supposes that
// the pieces don't compete for the same demands, and so has nothing to share out.
pub fn Basket.most_saving(self, kit: Size) -> Int {
  Entry { price, lots, most, .. } = @kits[kit]
  by_pool = lots.group_by(lot => lot.pool)
  best = most.partition_point(
    count => @most_worth(by_pool, count + 1) - @most_worth(by_pool, count) > price
  )

  @most_worth(by_pool, best) - best * price
}

fn Basket.most_worth(self, by_pool: Map<Size, List<Lot>>, copies: Int) -> Int {
  var worth = 0
  for pool, lots in by_pool {
    used = lots.sum(lot => min(copies * lot.quantity, lot.outlet.count) * lot.outlet.price)
    worth += min(used, @pools[pool].cost)
  }

  worth
}

fn Basket.hold(edit self, kit: Size, extra: Int) {
  for lot in @kits[kit].lots { @pools[lot.pool].held[lot.slot] += extra * lot.quantity }
}

pub fn Basket.set_count(edit self, kit: Size, count: Size) {
  extra = count - @counts[kit]
  if extra == 0 { return }

  @hold(kit, extra)
  @counts[kit] = count
  @cost += extra * @kits[kit].price
  for pool in @kits[kit].pools {
    cost = @pools[pool].price_rest(edit @work)
    @cost += cost - @pools[pool].cost
    @pools[pool].cost = cost
  }
}

// What `cost` would be after `set_count`.
fn Basket.cost_with(edit self, kit: Size, count: Size) -> Int {
  extra = count - @counts[kit]
  if extra == 0 { return @cost }

  @hold(kit, extra)
  var cost = @cost + extra * @kits[kit].price
  for pool in @kits[kit].pools {
    cost += @pools[pool].price_rest(edit @work) - @pools[pool].cost
  }

  @hold(kit, -extra)
  cost
}

pub data Move { kit: Size, count: Size, saving: Int }

// Returns the smallest count of this kit that costs least, with the others left as they are. No
// copy covers more than the one before it did, so the cost falls and then rises. Returns none once
// `work` passes `limit`.
pub fn Basket.best_move(edit self, kit: Size, limit: Int) -> Move? {
  var low: Size = 0, high = @kits[kit].most
  while low < high {
    if @work > limit { return none }

    // Most kits are worth few copies or none, so this looks at small counts first.
    middle = min(2 * low, (low + high) / 2)
    if @cost_with(kit, middle + 1) < @cost_with(kit, middle) {
      low = middle + 1
    } else {
      high = middle
    }
  }

  cost = @cost_with(kit, low)
  Move { kit, count: low, saving: @cost - cost }
}
