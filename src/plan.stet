// What the searches propose, and the check that it only removes pipes that may go. A merge alone
// could shrink any ordinary pipe to nothing, even a main in a loop.
import ./contraction { Step, takes }
import ./dead_ends
import ./network { Link, Network }
import ./runs { Run }

pub data Plan { trimmed: List<Step>, max_diameter: F64, runs: List<Run> }

pub fn Plan.find(network: Network, max_diameter: F64) -> Plan {
  trimmed = dead_ends.find(network, max_diameter)
  Plan { trimmed, max_diameter, runs: runs.find(network, trimmed) }
}

pub fn Plan.steps(self) -> List<Step> {
  claim lists_steps_of(result, @trimmed, @runs)

  var steps = copy @trimmed
  for run in @runs { steps.append(run.steps()) }

  steps
}

// The steps remove every pipe of the plan but the survivors, and do nothing else.
pub spec fn lists_steps_of(steps: [Step], trimmed: [Step], pipe_runs: [Run]) -> Bool {
  (every step in steps {
    trimmed.has(step) or any run in pipe_runs {
      any at in 0..run.pipes.size { runs.is_step_at(run, at, step) }
    }
  })
    and (every step in trimmed { takes(steps, step.pipe) })
    and every run in pipe_runs {
      every at, pipe in run.pipes { at == run.survivor or takes(steps, pipe) }
    }
}

pub fn Plan.is_sound(self, network: Network) -> Bool {
  claim if result {
    trims_small_dead_ends(self, network.links) and joins_unbranched_runs(self, network.links)
  }

  links = network.links
  links_at = network.links_at_nodes()
  var is_trimmed = List.filled(links.size, false)
  for turn, step in @trimmed {
    invariant every at, is_gone in is_trimmed { is_gone == takes(@trimmed[..turn], at) }
    invariant every earlier in 0..turn { is_small_dead_end(self, earlier, links) }

    link = links[step.pipe]
    if not (link.kind is :pipe(pipe) and pipe.diameter <= @max_diameter) { return false }
    if link.from != step.junction and link.to != step.junction { return false }
    is_trimmed[step.pipe] = true
    if not links_at[step.junction].all(at => is_trimmed[at]) { return false }
  }

  for done, run in @runs {
    invariant every earlier in @runs[..done] { is_unbranched(earlier, @trimmed, links) }

    for at in 0..run.pipes.size {
      if not is_in_series(run, at, links, links_at[run.nodes[at]], is_trimmed) { return false }
    }
  }

  use_each_pipe_once(@runs, links.size)
}

// `at_start` lists the links at the node where the run's pipe at this place begins.
fn is_in_series(run: Run, at: Size, links: [Link], at_start: [Size], is_trimmed: [Bool]) -> Bool {
  pipe = run.pipes[at]
  link = links[pipe]
  (start, end) = (run.nodes[at], run.nodes[at + 1])
  is_forward = link.from == start and link.to == end
  is_backward = link.from == end and link.to == start and at != run.survivor
  if not (is_forward or is_backward) or start == end { return false }
  if is_trimmed[pipe] or not link.can_be_removed() { return false }
  at == 0 or at_start.all(other => is_trimmed[other] or other == pipe or other == run.pipes[at - 1])
}

fn use_each_pipe_once(pipe_runs: [Run], link_count: Size) -> Bool {
  claim if result { share_no_pipe(pipe_runs) }

  var place = List.filled(link_count, (0, 0))
  for index, run in pipe_runs {
    for at, pipe in run.pipes { place[pipe] = (index, at) }
  }

  // If a pipe is used twice, its second place has overwritten its first.
  for index, run in pipe_runs {
    invariant every earlier in 0..index { is_placed(pipe_runs[earlier], earlier, place) }

    for at, pipe in run.pipes {
      if place[pipe] != (index, at) { return false }
    }
  }

  true
}

spec fn is_placed(run: Run, index: Int, place: [(Int, Int)]) -> Bool {
  every at, pipe in run.pipes {
    place.get(pipe) is some(held) and held.0 == index and held.1 == at
  }
}

pub spec fn trims_small_dead_ends(plan: Plan, links: [Link]) -> Bool {
  every turn in 0..plan.trimmed.size { is_small_dead_end(plan, turn, links) }
}

// By its turn, the step's pipe is the only link that its junction has left.
spec fn is_small_dead_end(plan: Plan, turn: Int, links: [Link]) -> Bool {
  plan.trimmed.get(turn) is some(step)
    and links.get(step.pipe) is some(link)
    and (link.kind is :pipe(pipe) and pipe.diameter <= plan.max_diameter)
    and touches(link, step.junction)
    and every at, other in links {
      if touches(other, step.junction) { takes(plan.trimmed[..turn + 1], at) }
    }
}

pub spec fn joins_unbranched_runs(plan: Plan, links: [Link]) -> Bool {
  (every run in plan.runs { is_unbranched(run, plan.trimmed, links) }) and share_no_pipe(plan.runs)
}

// Once the dead ends are gone, the run's pipes are in series, so their resistances add up.
pub spec fn is_unbranched(run: Run, trimmed: [Step], links: [Link]) -> Bool {
  every at in 0..run.pipes.size { continues_run(run, at, trimmed, links) }
}

// The pipe at this place is an ordinary one that leads to the run's next node, and nothing else
// meets it and the one before it.
spec fn continues_run(run: Run, at: Int, trimmed: [Step], links: [Link]) -> Bool {
  run.pipes.get(at) is some(pipe)
    and links.get(pipe) is some(link)
    and link.kind is :pipe(_)
    and not link.is_kept
    and not takes(trimmed, pipe)
    and run.nodes[at] != run.nodes[at + 1]
    and touches(link, run.nodes[at])
    and touches(link, run.nodes[at + 1])
    and (at != run.survivor or link.from == run.nodes[at])
    and every other, branch in links {
      if at > 0 and touches(branch, run.nodes[at]) {
        takes(trimmed, other) or other == pipe or other == run.pipes[at - 1]
      }
    }
}

// No pipe's resistance is counted twice.
pub spec fn share_no_pipe(pipe_runs: [Run]) -> Bool {
  every index, run in pipe_runs, other_index, other in pipe_runs {
    every at, pipe in run.pipes, other_at, other_pipe in other.pipes {
      if pipe == other_pipe { index == other_index and at == other_at }
    }
  }
}

spec fn touches(link: Link, node: Int) -> Bool { link.from == node or link.to == node }

// No trimmed pipe is in a loop, or on any route between two nodes that weren't trimmed. The links
// of a loop or such a route never meet a trimmed junction just once, and that's all that's assumed.
pub proof fn no_route_is_cut(plan: Plan, links: [Link], is_on_route: [Bool], turn: Int) {
  require trims_small_dead_ends(plan, links), 0 <= turn < plan.trimmed.size
  require every step in plan.trimmed {
    if is_on_route.get(step.pipe) == true {
      any at, link in links {
        at != step.pipe and is_on_route.get(at) == true and touches(link, step.junction)
      }
    }
  }

  claim is_on_route.get(plan.trimmed[turn].pipe) != true
  decreases turn

  prove every earlier in 0..turn { is_on_route.get(plan.trimmed[earlier].pipe) != true } by {
    no_route_is_cut(plan, links, is_on_route, earlier)
  }
}
