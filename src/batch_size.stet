// What a batch counts for in its shop's quota.
import bytes
import ./parts { Label }
import ./planning/plan { Plan, Purchase }
import ./planning/promises { Missing }

// README.md allows 160. The rest is for the store's own overhead, and so that a full shop leaves a
// 1 GB server some room.
const bytes_per_entry = 144

// These allow for the longest names. test/memory.py checks them against the built server.
const bytes_per_batch = 2_000  // The keys and fixed fields of its own rows.
const bytes_per_job = 1_100  // In the batch's list, `ordered_jobs`, `waiting_jobs` and `on_order`.

// What a batch takes beyond this counts twice. Longer lists have spare capacity after a restart,
// which `memory_size` leaves out, and the store needs more room to rewrite a larger row.
const small_batch_bytes = 1 << 20

pub fn entries_in(made: Plan) -> Int {
  kept = memory_kept(made)
  counted = kept + max(kept - small_batch_bytes, 0)
  max(made.part_number_count(), counted.ceil_div(bytes_per_entry))
}

// A delivery isn't held to this quota, so this includes the most that deliveries could add.
fn memory_kept(made: Plan) -> Int {
  var missing = Map<Label, Missing>()
  for Purchase { offer, count } in made.purchases {
    missing.get_or_insert(offer.supplier, Map()).put(offer.sku, count)
  }

  jobs = Set.of(made.lines.map(line => line.need.job))
  bytes_per_batch
    + bytes_per_job * jobs.size
    + memory_of(made)
    + memory_of(missing)
    + memory_of(missing.keys())
}

fn memory_of<T: Owned>(value: T) -> Int {
  bytes.memory_size(value) else panic("plain data can be measured")
}
