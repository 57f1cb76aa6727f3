// Ordered pieces that no line has been given yet. Until a plan's purchases are listed, a pick names
// its purchase by the offer's position in the market.
import ../parts { Code }
import ./plan { Line, Pick }

// Each lot is what's left of one offer's pieces of a part.
pub type Lots { by_part: Map<Code, Deque<Pick>> = Map() }

pub fn Lots.new() -> Lots { Lots {} }

pub fn Lots.add(edit self, offer: Size, pieces: Map<Code, Size>) {
  for part, count in pieces {
    if count == 0 { continue }
    @by_part.get_or_insert(part, Deque()).push_back(Pick { source: :purchase(offer), part, count })
  }
}

// Gives the line up to `count` pieces of this part, from the earliest lots.
pub fn Lots.deal(edit self, part: Code, count: Size, edit line: Line) {
  edit lots = @by_part.get(part) else return
  var to_deal = count
  while to_deal > 0 and lots.size > 0 {
    dealt = min(to_deal, lots[0].count)
    line.add(Pick { ..lots[0], count: dealt })
    lots[0].count -= dealt
    to_deal -= dealt
    if lots[0].count == 0 { _ = lots.pop_front() }
  }
}
