// Shares out pieces by their part numbers.
import ../parts { Code }
import ./matching { Network }

// Some pieces, each of which can be any of the numbers in `fits`. Earlier numbers are preferred.
pub data Want { fits: [Code], count: Size }

pub data Share { got: List<(Code, Size)> = [], unmet: Size }

// Returns each want's share. Where there's too little to go round, earlier wants come first.
pub fn share_out(wants: [Want], held: Map<Code, Size>) -> List<Share> {
  numbers = held.keys()
  position = Map.of_pairs(List.filled_by(numbers.size, at => (numbers[at], Size(at))))
  accepted = wants.map(want => want.fits.filter_map(part => position.get(part)))
  (wanted, supplies) = (wants.map(want => want.count), held.values())
  sharing = Network(accepted, numbers.size).share(wanted, supplies)

  var shares = sharing.unmet.map(unmet => Share { unmet })
  for link in sharing.links {
    if link.count > 0 {
      shares[link.want].got.push((numbers[link.supply], link.count))
    }
  }

  shares
}
