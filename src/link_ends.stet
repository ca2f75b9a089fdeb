// Proves where the links that remain start and end. Nothing here is built into the program.
import ./contraction { Contraction, Step, fits, only_closes_gaps, takes }
import ./network { Link, Node }
import ./plan { Plan, is_unbranched, joins_unbranched_runs, lists_steps_of, trims_small_dead_ends }
import ./runs { Run }

// A run's survivor stretches from one end of the run to the other, and no other link moves.
pub spec fn are_as_planned(after: Contraction, plan: Plan, links: [Link]) -> Bool {
  (every run in plan.runs { spans(after, run, links) }) and every at, link in links {
    if not takes(plan.trimmed, at) and not any run in plan.runs { run.pipes.has(at) } {
      after.home.get(link.from) == link.from and after.home.get(link.to) == link.to
    }
  }
}

spec fn spans(after: Contraction, run: Run, links: [Link]) -> Bool {
  links.get(run.pipes[run.survivor]) is some(link)
    and after.home.get(link.from) == run.nodes[0]
    and after.home.get(link.to) == run.nodes[run.pipes.size]
}

pub proof fn follow_the_plan(
  after: Contraction,
  plan: Plan,
  steps: [Step],
  nodes: [Node],
  links: [Link],
) {
  require trims_small_dead_ends(plan, links), joins_unbranched_runs(plan, links)
  require fits(after, nodes, links), only_closes_gaps(after, links)
  require lists_steps_of(steps, plan.trimmed, plan.runs)
  require every at, is_removed in after.is_link_removed { is_removed == takes(steps, at) }
  require every node, target in after.home {
    if target != node {
      any step in steps { step.junction == node }
    }
  }

  claim are_as_planned(after, plan, links)

  prove every node, target in after.home {
    if target != node { is_planned(plan, node) }
  }

  prove every index, run in plan.runs { spans(after, run, links) } by {
    ends_remain(plan, links, index)
    merges_into_start(after, plan, links, run, run.survivor)
    merges_into_end(after, plan, links, run, run.survivor + 1)
  }

  prove every at, link in links {
    if not takes(plan.trimmed, at) and not any run in plan.runs { run.pipes.has(at) } {
      not is_planned(plan, link.from) and not is_planned(plan, link.to)
    }
  }
}

// The plan trims the node, or has it inside a run.
spec fn is_planned(plan: Plan, node: Int) -> Bool {
  (any step in plan.trimmed { step.junction == node }) or any run in plan.runs {
    any at in 1..run.pipes.size { run.nodes[at] == node }
  }
}

// Neither end of a run is trimmed, or inside any run.
proof fn ends_remain(plan: Plan, links: [Link], index: Int) {
  require trims_small_dead_ends(plan, links), joins_unbranched_runs(plan, links)
  require 0 <= index < plan.runs.size

  claim not is_planned(plan, plan.runs[index].nodes[0])
  claim not is_planned(plan, plan.runs[index].nodes[plan.runs[index].pipes.size])
}

// The nodes before the survivor all share a home with the run's first.
proof fn merges_into_start(after: Contraction, plan: Plan, links: [Link], run: Run, at: Int) {
  require only_closes_gaps(after, links), is_unbranched(run, plan.trimmed, links)
  require every place, pipe in run.pipes {
    place == run.survivor or after.is_link_removed.get(pipe) == true
  }

  require 0 <= at <= run.survivor

  claim after.home.get(run.nodes[at]) == after.home.get(run.nodes[0])
  decreases at

  if at > 0 { merges_into_start(after, plan, links, run, at - 1) }
}

// Those after it share one with its last.
proof fn merges_into_end(after: Contraction, plan: Plan, links: [Link], run: Run, at: Int) {
  require only_closes_gaps(after, links), is_unbranched(run, plan.trimmed, links)
  require every place, pipe in run.pipes {
    place == run.survivor or after.is_link_removed.get(pipe) == true
  }

  require run.survivor < at <= run.pipes.size

  claim after.home.get(run.nodes[at]) == after.home.get(run.nodes[run.pipes.size])
  decreases run.pipes.size - at

  if at < run.pipes.size { merges_into_end(after, plan, links, run, at + 1) }
}
