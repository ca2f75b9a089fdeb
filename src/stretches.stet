// A run that's indexed so that any stretch of it can be judged as a run of its own, without walking
// along it.
import big
import ./extremes { Extremes }
import ./limits { Survey }
import ./network { Network }
import ./runs { Chain }

type Route {
  chain: Chain,
  positions: List<big.Integer>,  // how far each node is from the first
  forward: RangeTree,            // with distances from the first node
  backward: RangeTree,           // with distances from the last
}

// `start`, `end` and `survivor` are places along the route. The junctions up to `survivor` go to
// the start, and the rest go to the end.
pub type Stretch { route: Frozen<Route>, start: Size, end: Size, survivor: Size }
  where start <= survivor < end

// `inside` gives a junction and its dead ends, measured from that junction.
pub fn Stretch.whole(
  take chain: Chain,
  survivor: Size,
  survey: Survey,
  inside: fn(Size) -> Extremes,
) -> Stretch {
  end = chain.pipes.size
  var positions: List<big.Integer> = [big.Integer.from_int(0)]
  for at, pipe in chain.pipes {
    positions.push(positions[at].add(survey.lengths.amounts[pipe]))
  }

  var forward = List.filled(end, Extremes.empty()), backward = List.filled(end, Extremes.empty())
  for at in 1..end {
    extremes = inside(chain.nodes[at])
    forward[at] = extremes.farther_by(positions[at])
    backward[at] = extremes.farther_by(positions[end].sub(positions[at]))
  }

  route = Route { chain, positions, forward: RangeTree(forward), backward: RangeTree(backward) }
  Stretch { route: Frozen.of(route), start: 0, end, survivor }
}

// All that's removed between the stretch's ends, each measured from its home.
pub fn Stretch.extremes(self, survey: Survey) -> Extremes {
  route = @route
  (nodes, positions) = (route.chain.nodes[..], route.positions[..])
  var extremes = route.forward.among(@start + 1, @survivor + 1)
    .farther_by(positions[@start].neg())
    .level_with(nodes[@start], survey)
  extremes.include(
    route.backward.among(@survivor + 1, @end)
      .farther_by(positions[@end].sub(positions[positions.size - 1]))
      .level_with(nodes[@end], survey)
  )

  extremes
}

// The runs that are left if the junction at this place remains.
pub fn Stretch.split_at(self, place: Size, network: Network) -> List<Stretch> {
  require @start < place < @end

  [(@start, place), (place, @end)]
    .filter(((start, end)) => end - start >= 2)
    .map(((start, end)) => {
      Stretch { route: @route, start, end, survivor: @route.survivor_between(start, end, network) }
    })
}

// This has to agree with runs.stet, which adds up floats. So if a junction is near enough to
// halfway for their rounding to matter, that's asked.
fn Route.survivor_between(self, start: Size, end: Size, network: Network) -> Size {
  halfway = runs.halfway(@chain.nodes[start], @chain.nodes[end])
  rounding = F64(end - start + 8) * F64.epsilon() / 2.0
  survivor = @last_within(halfway - rounding, start, end)
  if survivor == @last_within(halfway + rounding, start, end) { return survivor }

  chain = Chain { nodes: @chain.nodes[start..end + 1], pipes: @chain.pipes[start..end] }
  start + runs.survivor_in(network, chain)
}

// The last place that's no more than this share of the way from `start` to `end`.
fn Route.last_within(self, share: F64, start: Size, end: Size) -> Size {
  scaled = (share * F64(1 << 54)).to_int() else panic("the share is about a half")
  point = @positions[end].sub(@positions[start]).mul_int(scaled).shr(54).add(@positions[start])
  start + @positions[start + 1..end].partition_point(position => position.compare(point) <= 0)
}

// A segment tree. The second half of `entries` is the items, and any other entry `i` covers the
// entries `2i` and `2i + 1`.
type RangeTree { entries: List<Extremes> }

fn RangeTree.new(take items: List<Extremes>) -> RangeTree {
  size = items.size
  var entries = List.filled(size, Extremes.empty())
  entries.append(items)
  for at in reverse 1..size {
    var both = copy entries[2 * at]
    both.include(entries[2 * at + 1])
    entries[at] = both
  }

  RangeTree { entries }
}

// The items from `start` up to, but not including, `end`.
fn RangeTree.among(self, start: Size, end: Size) -> Extremes {
  var extremes = Extremes.empty(), low = start + @entries.size / 2, high = end + @entries.size / 2
  while low < high {
    if low % 2 == 1 { extremes.include(@entries[low]) }
    if high % 2 == 1 { extremes.include(@entries[high - 1]) }
    low = (low + 1) / 2
    high /= 2
  }

  extremes
}
