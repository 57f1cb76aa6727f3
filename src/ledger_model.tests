// Takes a shop through random weeks of short deliveries and cancellations, and follows each piece
// with pencil and paper. The model reads only the bench sheets, and shares no code with the server.
import json { Json }
import random { Rng }
import server/scenarios { kill, Reply, start, TestClient }
import ./helpers {
  accept_proposal, backorders_of, cancel_backorder, deliver_short, deliveries_of, is_refused,
  kit_item, kit_shop, path_of, propose, upload_lists, with_server,
}

data Portion { bench: Text, job: Text, listed: Text, count: Int }
data Division { part: Text, pieces: Int, portions: List<Portion>, spare: Int }
data Package { supplier: Text, sku: Text, count: Int, parts: List<Division> }
data ShelfPart { part: Text, portions: List<Portion> }

data Sheet is Json {
  shelf: List<ShelfPart>,
  kits: List<Package>,
  loose: List<Package>,
  unavailable: List<Portion>,
}

data Short {
  supplier: Text,
  sku: Text,
  part: Text,
  job: Text,
  bench: Text,
  listed: Text,
  count: Int,
}

data Deliveries is Json { short: List<Short> }
data Count { part: Text, count: Int }
data Stock is Json { stock: List<Count> }

data Order { batch: Reply, supplier: Text, packages: List<Package> }

// Where the pieces of one listed part are. `open` ones aren't in a batch yet.
data Line { listed: Int, open: Int, promised: Int = 0, owed: Int = 0, cancelled: Int = 0 }

data Ledger {
  owner: TestClient,
  lines: Map<(Text, Text), Line> = Map(),  // By job and listed part.
  shelf: Map<Text, Int> = Map(),
  undelivered: List<Order> = [],
  short: Map<Text, Set<Short>> = Map(),  // By batch.
}

// OLD is replaced by SEAL, so one job can have two portions of seals. DRUM is only sold at times,
// and KIT and SET are kits' own numbers.
const listable: List<Text> = ["BAND", "SEAL", "OLD", "HUB", "DRUM", "KIT", "SET"]

fn Ledger.list(edit self, edit rng: Rng) {
  (job, bench) = ("{rng.below(10)}-{@lines.size}", ["Left", "Mid", "Right"][rng.below(3)])
  for part in listable {
    if rng.below(2) == 0 { continue }
    count = 1 + rng.below(4)
    @lines[(job, part)] = Line { listed: count, open: count }
  }

  own = @lines.filter((key, _) => key.0 == job)
  if own.is_empty() { return }
  upload_lists(@owner, own.map((key, line) => "{job},{bench},48RE,2004,{key.1},{line.listed}"))
}

fn Ledger.change_catalog(self, edit rng: Rng) {
  hubs = `{"sku":"KIT","price":9,"contents":[{"part":"HUB","quantity":2},{"part":"SEAL"}]}`
  items = [
    hubs,
    `{"sku":"DRUM","price":50}`,
    kit_item.replace("KIT", "SET").replace("32", "31"),
  ].filter(_ => rng.below(3) > 0)
  catalog =
    `{"replacements":[{"old_part":"OLD","new_part":"SEAL"}],"items":[` + items.join(",") + "]}"
  expect @owner.put("/suppliers/best", catalog).status() == 204
}

fn Ledger.recount(edit self, edit rng: Rng) {
  (part, count) = (listable[rng.below(listable.size)], rng.below(3))
  expect @owner.patch("/stock", json.encode(Stock { stock: [Count { part, count }] })).status()
    == 204
  @shelf[part] = count
}

fn Ledger.line(self, portion: Portion) -> edit Line {
  @lines.get((portion.job, portion.listed)) else panic("nobody listed that")
}

fn Ledger.accept(edit self) {
  proposal = propose(@owner)
  due = @lines.map((_, line) => line.open + line.owed)
  if due.sum() == 0 {
    expect is_refused(proposal, "no_lists")
    return
  }

  batch = accept_proposal(@owner, proposal)
  sheet = json.decode<Sheet>(@owner.get("{path_of(batch)}/sheet").body)
  for _, edit line in @lines { (line.open, line.owed) = (0, 0) }
  for portion in sheet.unavailable { @line(portion).owed += portion.count }
  for ShelfPart { part, portions } in sheet.shelf {
    for portion in portions {
      @line(portion).promised += portion.count
      @shelf.get_or_insert(part, 0) -= portion.count
    }
  }

  for supplier, packages in (sheet.kits + sheet.loose).group_by(it => it.supplier) {
    for portion in packages.flat_map(it => it.parts).flat_map(it => it.portions) {
      @line(portion).promised += portion.count
    }

    @undelivered.push(Order { batch, supplier, packages })
  }
}

// Loses one piece at a time.
fn Ledger.unpack(edit self, batch: Str, bought: Package, copies_missing: Int) {
  for division in bought.parts {
    var spare = division.spare, kept = division.portions.map(it => it.count)
    for _ in 0..division.pieces / bought.count * copies_missing {
      if spare > 0 {
        spare -= 1
      } else {
        kept[kept.find_last_where(count => count > 0) else panic("too many are missing")] -= 1
      }
    }

    @shelf.get_or_insert(division.part, 0) += spare
    for at, portion in division.portions {
      Portion { bench, job, listed, .. } = portion
      (supplier, sku, part, count) =
        (bought.supplier, bought.sku, division.part, portion.count - kept[at])
      @line(portion).promised -= count
      @line(portion).owed += count
      if count > 0 {
        @short.get_or_insert(batch, Set())
          .add(Short { supplier, sku, part, job, bench, listed, count })
      }
    }
  }
}

fn Ledger.deliver(edit self, edit rng: Rng) {
  if @undelivered.is_empty() { return }
  Order { batch, supplier, packages } = @undelivered.remove(rng.below(@undelivered.size))
  id = batch.text_at("id")
  var missing = List<(Text, Int)>()
  for sku, own in packages.group_by(it => it.sku) {
    var copies = rng.below(own.sum(it => it.count) + 1)
    if copies > 0 { missing.push((sku, copies)) }

    // The opened copies go first.
    for bought in own.sorted_by(it => it.parts[0].part == sku) {
      lost = min(copies, bought.count)
      @unpack(id, bought, lost)
      copies -= lost
    }
  }

  expect deliver_short(@owner, batch, missing, supplier).status() == 204
  shown = json.decode<Deliveries>(deliveries_of(@owner, batch).body).short
  due = @short.get(id) else Set()
  expect shown.size == due.size and Set.of(shown) == due
}

fn Ledger.cancel(edit self, edit rng: Rng) {
  (job, listed) = rng.choice(@lines.keys()) else return
  edit line = @lines.get((job, listed)) else panic("that's one of its keys")
  expect cancel_backorder(@owner, job, listed).status() == if line.owed > 0 { 204 } else { 404 }
  (line.cancelled, line.owed) = (line.cancelled + line.owed, 0)
}

fn Ledger.check(self) {
  expect @lines.all((_, it) => it.listed == it.open + it.promised + it.owed + it.cancelled)
  owed = @lines.filter((_, line) => line.owed > 0).map((key, line) => (key.0, key.1, line.owed))
  expect backorders_of(@owner) == owed.sorted().map(it => "{it.0} {it.1} {it.2}")
  stock = json.decode<Stock>(@owner.get("/stock").body).stock
  expect Map.of(stock, it => (it.part, it.count)) == @shelf.filter((_, count) => count != 0)
}

test "each listed piece is promised, on back order or cancelled" (seed: u64) with scenarios {
  set_time_limit(5m)
  with_server(() => {
    var rng = random.new(seed), ledger = Ledger { owner: kit_shop("ann") }
    for _ in 0..60 {
      match rng.below(16) {
        0..=3 => ledger.list(edit rng)
        4..=6 => ledger.accept()
        7..=10 => ledger.deliver(edit rng)
        11 => ledger.cancel(edit rng)
        12 | 13 => ledger.change_catalog(edit rng)
        14 => ledger.recount(edit rng)
        else => {
          kill()
          start([])
        }
      }

      ledger.check()
    }
  })
}
