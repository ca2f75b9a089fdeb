// Chooses the junctions to keep for height or distance. A group of removed junctions is a dead end
// that hangs from a junction that remains, or the inside of a run with its dead ends.
import ./extremes { Extremes }
import ./limits { Kept, Survey }
import ./network { Network }
import ./plan { Plan }
import ./runs { Chain }
import ./stretches { Stretch }

type Group = dead_end(home: Size, first: Size) | run(Stretch)

// Each list has an item for each node.
type Search {
  network: read Network,
  survey: read Survey,
  trimmed_pipe: List<Size?>,      // what a junction hangs by, for as long as it's trimmed
  branches_at: List<List<Size>>,  // the junctions that the plan trims directly off it
  branch: List<Extremes>,         // a trimmed junction and all beyond it, from what it hangs from
  place: List<Size>,              // where a junction inside a run is along it
}

// Each group keeps at most one junction. With `to_the_end`, so does each group that's left by that,
// and so on. That gives what more rounds would, provided that every junction which the plan leaves
// would remain in all of them. A junction joins a run only once, so it takes O(n log n) time.
pub fn choose(network: Network, plan: Plan, survey: Survey, to_the_end: Bool) -> List<Kept> {
  var search = Search.new(network, plan, survey), groups = List<Group>()
  for run in plan.runs {
    groups.push(search.run_along(Chain { nodes: run.nodes, pipes: run.pipes }, run.survivor))
  }

  var remains = List.filled(network.nodes.size, true)
  for step in plan.steps() { remains[step.junction] = false }
  for node in 0..network.nodes.size {
    if remains[node] { groups.append(search.dead_ends_at(node)) }
  }

  var kept = List<Kept>()
  while groups.pop() is some(group) {
    choice = search.extremes_of(group).choice(survey) else continue
    kept.push(choice)
    if to_the_end { groups.append(search.split(group, choice.junction)) }
  }

  kept
}

fn Search.new(network: Network, plan: Plan, survey: Survey) -> Search {
  from network, survey

  size = network.nodes.size
  var search = Search {
    network,
    survey,
    trimmed_pipe: List.filled(size, none),
    branches_at: List.filled(size, List<Size>()),
    branch: List.filled(size, Extremes.empty()),
    place: List.filled(size, 0),
  }

  // A junction is trimmed after all that hangs from it.
  for step in plan.trimmed {
    length = survey.lengths.amounts[step.pipe]
    search.branch[step.junction] = search.with_branches(step.junction).farther_by(length)
    search.branches_at[network.links[step.pipe].other_end(step.junction)].push(step.junction)
    search.trimmed_pipe[step.junction] = step.pipe
  }

  search
}

fn Search.trimmed_off(self, node: Size) -> List<Size> {
  @branches_at[node].filter(first => @trimmed_pipe[first] is not none)
}

// A junction and its dead ends, measured from that junction.
fn Search.with_branches(self, junction: Size) -> Extremes {
  var extremes = Extremes.of(junction, @survey)
  for first in @trimmed_off(junction) { extremes.include(@branch[first]) }
  extremes
}

fn Search.dead_ends_at(self, home: Size) -> List<Group> {
  @trimmed_off(home).map(first => Group.dead_end(home, first))
}

fn Search.run_along(edit self, take chain: Chain, survivor: Size) -> Group {
  for at in 1..chain.pipes.size { @place[chain.nodes[at]] = at }
  :run(Stretch.whole(chain, survivor, @survey, junction => @with_branches(junction)))
}

fn Search.extremes_of(self, group: Group) -> Extremes {
  match group {
    :dead_end(home, first) => @branch[first].level_with(home, @survey)
    :run(stretch) => stretch.extremes(@survey)
  }
}

// Returns the groups that are left of this one, once one of its junctions is kept.
fn Search.split(edit self, group: Group, junction: Size) -> List<Group> {
  // The pipes that lead to the junction are no longer trimmed, and become a run from the fork.
  var chain = Chain { nodes: [junction], pipes: [] }, fork = junction
  while @trimmed_pipe[fork].take() is some(pipe) {
    fork = @network.links[pipe].other_end(fork)
    chain.pipes.push(pipe)
    chain.nodes.push(fork)
  }

  var parts = @dead_ends_at(junction)
  if chain.pipes.size >= 2 {
    parts.push(@run_along(chain, runs.survivor_in(@network, chain)))
  }

  // A fork on a run now has three pipes, so it remains too.
  if group is :run(stretch) {
    if fork != junction { parts.append(@dead_ends_at(fork)) }
    for part in stretch.split_at(@place[fork], @network) { parts.push(:run(part)) }
  }

  parts
}
