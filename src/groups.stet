// Chooses a junction to keep, for height or distance, in each group of removed junctions. A group
// is a dead end that hangs from a junction that remains, or the inside of a run with its dead ends.
import big
import ./extremes { Extremes }
import ./limits { Kept, Survey }
import ./network { Network }
import ./plan { Plan }
import ./runs { Run }

type Search {
  survey: read Survey,
  branches_at: List<List<Size>>,  // the trimmed junctions that hang directly from each node
  branch: List<Extremes>,  // a trimmed junction and all beyond it, from the node that it hangs from
}

pub fn choose(network: Network, plan: Plan, survey: Survey) -> List<Kept> {
  search = Search.new(network, plan, survey)
  var kept = plan.runs.filter_map(run => search.choice_in_run(run))

  var remains = List.filled(network.nodes.size, true)
  for step in plan.steps() { remains[step.junction] = false }
  for home, branches in search.branches_at {
    if remains[home] {
      kept.append(branches.filter_map(first => search.choice_beyond(home, first)))
    }
  }

  kept
}

fn Search.new(network: Network, plan: Plan, survey: Survey) -> Search {
  from survey

  var search = Search {
    survey,
    branches_at: List.filled(network.nodes.size, List<Size>()),
    branch: List.filled(network.nodes.size, Extremes.empty()),
  }

  // A junction is trimmed after all that hangs from it.
  for step in plan.trimmed {
    length = survey.lengths.amounts[step.pipe]
    search.branch[step.junction] = search.with_branches(step.junction).farther_by(length)
    search.branches_at[network.links[step.pipe].other_end(step.junction)].push(step.junction)
  }

  search
}

// A junction and its dead ends, measured from that junction.
fn Search.with_branches(self, junction: Size) -> Extremes {
  var extremes = Extremes.of(junction, @survey)
  for first in @branches_at[junction] { extremes.include(@branch[first]) }
  extremes
}

fn Search.choice_beyond(self, home: Size, first: Size) -> Kept? {
  @branch[first].level_with(home, @survey).choice(@survey)
}

fn Search.choice_in_run(self, run: Run) -> Kept? {
  var positions: List<big.Integer> = [big.Integer.from_int(0)]
  for at, pipe in run.pipes {
    positions.push(positions[at].add(@survey.lengths.amounts[pipe]))
  }

  var group = Extremes.empty()
  for at in 1..run.pipes.size {
    home = if at <= run.survivor { 0 } else { run.pipes.size }
    distance = positions[at].sub(positions[home]).abs()
    group.include(
      @with_branches(run.nodes[at]).farther_by(distance).level_with(run.nodes[home], @survey)
    )
  }

  group.choice(@survey)
}
