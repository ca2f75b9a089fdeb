// Finds the runs of pipes that have no branch along them.
import ./contraction { Step, takes }
import ./network { Network }

// `pipes[i]` lies between `nodes[i]` and `nodes[i + 1]`. The pipe at `survivor` points along the
// run, and will stretch from end to end. The junctions on each side of it merge into that end.
pub data Run { nodes: List<Size>, pipes: List<Size>, survivor: Size }
  where pipes.size >= 2, nodes.size == pipes.size + 1, survivor < pipes.size

pub data Chain { nodes: List<Size>, pipes: List<Size> }

pub fn Run.steps(self) -> List<Step> {
  claim every step in result {
    any at in 0..@pipes.size { is_step_at(self, at, step) }
  }

  claim every at, pipe in @pipes { at == @survivor or takes(result, pipe) }

  var steps = List<Step>()
  for at in reverse 0..@survivor {
    steps.push(Step { junction: @nodes[at + 1], pipe: @pipes[at] })
  }

  for at in @survivor + 1..@pipes.size {
    steps.push(Step { junction: @nodes[at], pipe: @pipes[at] })
  }

  steps
}

// The step removes the run's pipe at this place, and its end that's nearer to the survivor.
pub spec fn is_step_at(run: Run, at: Int, step: Step) -> Bool {
  run.pipes.get(at) == step.pipe
    and at != run.survivor
    and run.nodes.get(if at < run.survivor { at + 1 } else { at }) == step.junction
}

// Looks at the network as it is after the steps in `trimmed`.
pub fn find(network: Network, trimmed: [Step]) -> List<Run> {
  var runs = List<Run>()
  for chain in find_chains(network, trimmed) {
    for part in split_if_loop(chain) {
      if part.pipes.size >= 2 { runs.push(run_along(network, part)) }
    }
  }

  runs
}

fn find_chains(network: Network, trimmed: [Step]) -> List<Chain> {
  var is_used = List.filled(network.links.size, false)
  for step in trimmed { is_used[step.pipe] = true }
  links_at = network.links_at_nodes().map(links => links.filter(link => not is_used[link]))
  is_inner = List.filled_by(network.nodes.size, node => {
    network.nodes[node].can_be_removed()
      and links_at[node].size == 2
      and links_at[node].all(link => network.links[link].can_be_removed())
  })

  // What's left for the second pass is the rings that touch nothing else.
  var chains = List<Chain>()
  for starts_inside in [false, true] {
    for start, links in links_at {
      if is_inner[start] != starts_inside { continue }
      for first in links {
        if is_used[first] { continue }
        var chain = Chain { nodes: [start], pipes: [] }, node = start, link = first
        loop {
          is_used[link] = true
          node = network.links[link].other_end(node)
          chain.pipes.push(link)
          chain.nodes.push(node)
          if node == start or not is_inner[node] { break }
          link = if links_at[node][0] == link { links_at[node][1] } else { links_at[node][0] }
        }

        if chain.pipes.size >= 2 { chains.push(chain) }
      }
    }
  }

  chains
}

// A loop's middle junction stays, since a pipe needs two different ends.
fn split_if_loop(chain: Chain) -> List<Chain> {
  if chain.nodes[0] != chain.nodes[chain.pipes.size] { return [chain] }

  middle = chain.nodes.size / 2
  [
    Chain { nodes: chain.nodes[..middle + 1], pipes: chain.pipes[..middle] },
    Chain { nodes: chain.nodes[middle..], pipes: chain.pipes[middle..] },
  ]
}

fn run_along(network: Network, chain: Chain) -> Run {
  survivor = choose_survivor(network, chain)
  if network.links[chain.pipes[survivor]].from == chain.nodes[survivor] {
    Run { nodes: chain.nodes, pipes: chain.pipes, survivor }
  } else {
    Run {
      nodes: chain.nodes.reversed(),
      pipes: chain.pipes.reversed(),
      survivor: chain.pipes.size - 1 - survivor,
    }
  }
}

// The place of the pipe that would survive, if the chain were a run between two different ends.
// `find` follows such a run from the end that's listed first, and floats depend on their order.
pub fn survivor_in(network: Network, chain: Chain) -> Size {
  if chain.nodes[0] < chain.nodes[chain.pipes.size] { return choose_survivor(network, chain) }

  reversed = Chain { nodes: chain.nodes.reversed(), pipes: chain.pipes.reversed() }
  chain.pipes.size - 1 - choose_survivor(network, reversed)
}

// The share of a run that goes to its start. A tie goes to the end that's listed first. As floats,
// 1.1 + 2.2 is more than 3.3, so halfway is moved a hair toward the other end.
pub fn halfway(start: Size, end: Size) -> F64 {
  0.5 + if start < end { 1e-10 } else { -1e-10 }
}

// The pipe at the halfway point sends each junction to the nearer end.
fn choose_survivor(network: Network, chain: Chain) -> Size {
  last = chain.pipes.size - 1
  lengths = chain.pipes.map(link => network.pipe(link).length)
  middle = lengths.sum() * halfway(chain.nodes[0], chain.nodes[last + 1])
  var distance = 0.0
  for at in 0..last {
    distance += lengths[at]
    if distance > middle { return at }
  }

  last
}
