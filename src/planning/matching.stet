// Shares out supplies of parts among wants, each of which accepts only some of them.

// Says that a want accepts a supply, and how many pieces it gets from there. Wants and supplies are
// known by their positions.
pub data Link { want: Size, supply: Size, count: Int = 0 }

pub type Network {
  links: List<Link>,
  links_of_want: List<List<Size>>,
  links_of_supply: List<List<Size>>,
  first_survey: Int = 1_000_000,  // An ordinary week is shared out with less work than this.
}
  claim every link in @links { link.count == 0 }

// Each want lists the supplies that it accepts, with the one that it prefers first.
pub fn Network.new(accepted: [List<Size>], supply_count: Size) -> Network {
  var links = List<Link>()
  var links_of_want = List.filled(accepted.size, List<Size>())
  var links_of_supply = List.filled(supply_count, List<Size>())
  for want, supplies in accepted {
    for supply in supplies {
      links_of_want[want].push(links.size)
      links_of_supply[supply].push(links.size)
      links.push(Link { want, supply })
    }
  }

  Network { links, links_of_want, links_of_supply }
}

pub type Sharing {
  pub readonly wanted: [Size],
  pub readonly held: [Size],
  pub readonly links: List<Link>,
  pub readonly unmet: List<Int>,  // By want.
  pub readonly left: List<Int>,   // By supply.
  pub readonly work: Int = 0,     // How many times a link was looked at.
}
  claim @unmet.size == @wanted.size and @left.size == @held.size
  claim every link in @links { link.count >= 0 }

  // Every piece that's wanted is given or unmet.
  claim every want in 0..@wanted.size {
    @unmet[want] >= 0 and @unmet[want] + given_to(@links, want) == @wanted[want]
  }

  // Every piece that's held is given once or left.
  claim every supply in 0..@held.size {
    @left[supply] >= 0 and @left[supply] + given_from(@links, supply) == @held[supply]
  }

spec fn given_to(links: [Link], want: Int) -> Int {
  links.sum(link => if link.want == want { link.count } else { 0 })
}

spec fn given_from(links: [Link], supply: Int) -> Int {
  links.sum(link => if link.supply == supply { link.count } else { 0 })
}

// Gives each want in turn as much as it can have without taking anything from those before it,
// though they may be moved to another supply. So as many pieces are given as can be, and if the
// wants are in order of their value, so is as much value.
//
// The last `reserves` supplies are held back for a second round. Moving a want never frees a piece,
// so the other supplies end up giving as much as they could alone.
pub fn Network.share(self, wanted: [Size], held: [Size], reserves: Size = 0) -> Sharing {
  from wanted, held
  claim result.wanted == wanted and result.held == held

  var sharing = Sharing {
    wanted,
    held,
    links: @links,
    unmet: wanted.map(count => Int(count)),
    left: held.map(count => Int(count)),
  }

  if reserves > 0 { sharing.serve(self, held.size - reserves) }
  sharing.serve(self, held.size)
  sharing
}

// Gives out what it can of the first `supply_count` supplies.
fn Sharing.serve(edit self, network: Network, supply_count: Size) {
  claim @wanted == old @wanted and @held == old @held

  var search = Search {
    came_by: List.filled(supply_count, none),
    distances: List.filled(supply_count, 0),
    next_survey: network.first_survey,
  }

  for want in 0..@wanted.size {
    while @unmet[want] > 0 {
      path = search.find_path(network, self, want) else break

      // Every step moves as many pieces as the narrowest one can, so that none is stranded midway.
      var count = min(@unmet[want], @left[@links[path[0].link].supply])
      for step in path {
        if step.instead_of is some(earlier) { count = min(count, @links[earlier].count) }
      }

      for step in path {
        if step.instead_of is some(earlier) { @give(earlier, -count) }
        @give(step.link, count)
      }
    }
  }

  @work += search.work
}

// Gives more pieces along a link, or takes them back if `count` is negative.
fn Sharing.give(edit self, link: Size, count: Int) {
  require -@links[link].count <= count <= min(@left[@links[link].supply], @unmet[@links[link].want])
  claim @wanted == old @wanted and @held == old @held

  @links[link].count += count
  @left[@links[link].supply] -= count
  @unmet[@links[link].want] -= count
}

// A want takes pieces along `link`. Unless it's the want that's being served, it gives up as many
// along `instead_of`, for the next step to take.
data Step { link: Size, instead_of: Size? }

type Search {
  // How each supply on offer was reached. After a search that fails, nothing that it reached can
  // ever be freed, so those marks stay and later searches skip them.
  came_by: List<Step?>,
  reached: List<Size> = [],
  // The supplies to look beyond, each as its distance and its position in `reached`.
  waiting: Heap<(Int, Size)> = Heap(),
  // The steps from each supply to a free piece, as of the last survey, and all 0 before the first.
  // They only say where to look first, so they may be out of date.
  distances: List<Int>,
  next_survey: Int,  // It's due when `work` passes this.
  work: Int = 0,
}

// Works back from the free pieces to find the distances. Without them, each search for one of the
// last few pieces would cross most of the network.
fn Search.survey(edit self, network: Network, sharing: Sharing) {
  var found = Deque<Size>(), is_seen = List.filled(sharing.wanted.size, false)
  unreached = Int.max_value()
  @distances.fill(unreached)
  for supply in 0..@distances.size {
    if sharing.left[supply] == 0 { continue }
    @distances[supply] = 0
    found.push_back(supply)
  }

  while found.pop_front() is some(nearer) {
    for link in network.links_of_supply[nearer] {
      want = network.links[link].want
      if replace(edit is_seen[want], true) { continue }
      for other in network.links_of_want[want] {
        Link { supply, count, .. } = sharing.links[other]
        if count > 0 and @distances[supply] == unreached {
          @distances[supply] = @distances[nearer] + 1
          found.push_back(supply)
        }
      }
    }
  }

  // So surveys are at most half of the work.
  @work += network.links.size
  @next_survey = @work + network.links.size
}

// Marks the supplies that this want accepts, up to the first that has pieces left, and returns
// that.
fn Search.visit(edit self, network: Network, left: [Int], want: Size, instead_of: Size?) -> Size? {
  for link in network.links_of_want[want] {
    @work += 1
    supply = network.links[link].supply
    if supply < @came_by.size and @came_by[supply] is none {
      @came_by[supply] = Step { link, instead_of }
      @reached.push(supply)
      if left[supply] > 0 { return supply }
      @waiting.push((@distances[supply], @reached.size - 1), (a, b) => a < b)
    }
  }

  none
}

// Returns the steps that bring `want` a piece, starting at a supply that has some left.
fn Search.find_path(edit self, network: Network, sharing: Sharing, want: Size) -> List<Step>? {
  if @work > @next_survey { @survey(network, sharing) }
  @reached.clear()
  @waiting.clear()
  if @visit(network, sharing.left, want, none) is some(free) { return @take_path(network, free) }

  while @waiting.pop((a, b) => a < b) is some((_, at)) {
    for link in network.links_of_supply[@reached[at]] {
      @work += 1
      if sharing.links[link].count == 0 { continue }
      free = @visit(network, sharing.left, network.links[link].want, link) else continue
      return @take_path(network, free)
    }
  }

  none
}

fn Search.take_path(edit self, network: Network, start: Size) -> List<Step> {
  var path = List<Step>(), supply = start
  loop {
    step = @came_by[supply] else panic("the search reached this supply")
    path.push(step)
    supply = network.links[step.instead_of else break].supply
  }

  for each_reached in @reached { @came_by[each_reached] = none }
  path
}
