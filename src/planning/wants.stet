// Shares out pieces by their part numbers.
import ../parts { Code }
import ./matching { Network }

// Some pieces, each of which can be any of the numbers in `fits`. Earlier numbers are preferred.
pub data Want { fits: [Code], count: Size }

pub data Share { got: List<(Code, Size)> = [], from_reserve: List<(Code, Size)> = [], unmet: Size }

// Returns each want's share, which uses as much of `held` as it can before any of `reserve`. Where
// there's too little to go round, earlier wants come first.
pub fn share_out(
  wants: [Want],
  held: Map<Code, Size>,
  reserve: Map<Code, Size> = Map(),
) -> List<Share> {
  numbers = held.keys() + reserve.keys()
  var positions = Map<Code, List<Size>>()
  for at, part in numbers { positions.get_or_insert(part, []).push(at) }

  accepted = wants.map(want => want.fits.flat_map(part => positions.get(part) else []))
  (wanted, supplies) = (wants.map(want => want.count), held.values() + reserve.values())
  sharing = Network(accepted, numbers.size).share(wanted, supplies, reserves: reserve.size)

  var shares = sharing.unmet.map(unmet => Share { unmet })
  for link in sharing.links {
    if link.count == 0 { continue }
    edit share = shares[link.want]
    edit pieces = if link.supply < held.size { share.got } else { share.from_reserve }
    pieces.push((numbers[link.supply], link.count))
  }

  shares
}

// Returns what one more piece of each part would save, which is the price of the dearest unmet want
// that it could reach as others move over.
pub fn values_of(wants: [Want], shares: [Share], price: fn(Want) -> Size) -> Map<Code, Size> {
  var holders = Map<Code, List<Size>>()
  for at, share in shares {
    for (part, _) in share.got { holders.get_or_insert(part, []).push(at) }
  }

  var values = Map<Code, Size>()
  by_price = List.filled_by(wants.size, at => (price(wants[at]), Size(at))).sorted()
  for (saving, start) in reverse by_price {
    if shares[start].unmet == 0 { continue }
    var reached: List<Size> = [start]
    while reached.pop() is some(at) {
      for part in wants[at].fits {
        if values.has(part) { continue }
        values[part] = saving
        reached.extend(holders.get(part) else continue)
      }
    }
  }

  values
}
