// Checks the finished reduction against the user's limits. It shares nothing with the search for
// junctions to keep but the survey, so that a slip in that search shows.
import big
import ./contraction { Step }
import ./limits { Measure, Survey }
import ./network { Link }

// `steps` are the merges that gave each node its home.
pub fn are_met(survey: Survey, links: [Link], steps: [Step], home: [Size]) -> Bool {
  claim if result {
    every node, target in home {
      if target != node { may_move(survey, links, node, target) }
    }
  }

  // Going backward, a junction's neighbour has already been followed to the end.
  var reached: List<Size> = List.filled_by(home.size, node => node)
  var distance = List.filled(home.size, big.Integer.from_int(0))
  for step in reverse steps {
    invariant every node, end in reached {
      is_no_farther(survey, links, node, end, distance[node].value())
    }

    link = links[step.pipe]
    if link.kind is not :pipe(_) { return false }
    if link.from != step.junction and link.to != step.junction { return false }
    neighbour = link.other_end(step.junction)
    reached[step.junction] = reached[neighbour]
    distance[step.junction] = distance[neighbour].add(survey.lengths.amounts[step.pipe])
  }

  for node, target in home {
    if target == node { continue }
    demand = survey.demands.amounts[node]
    height = survey.elevations.amounts[node].sub(survey.elevations.amounts[target]).abs()
    is_within = reached[node] == target
      and survey.demands.allows(demand)
      and survey.elevations.allows(height)
      and (demand.is_zero() or survey.lengths.allows(distance[node]))
    if not is_within { return false }
  }

  true
}

// The junction is within every limit if it's sent to this home.
pub spec fn may_move(survey: Survey, links: [Link], junction: Int, home: Int) -> Bool {
  survey.demands.amounts.get(junction) is some(demand)
    and survey.elevations.amounts.get(junction) is some(from)
    and survey.elevations.amounts.get(home) is some(to)
    and is_allowed(survey.demands, demand.value())
    and is_allowed(survey.elevations, from.value() - to.value())
    and is_allowed(survey.elevations, to.value() - from.value())
    and if demand.value() != 0 and survey.lengths.limit is some(most) {
      is_no_farther(survey, links, junction, home, most.value())
    }
}

spec fn is_allowed(measure: Measure, amount: Int) -> Bool {
  if measure.limit is some(most) { amount <= most.value() }
}

// As in contraction.stet, paths are spoken of by way of labels. Pipes lead from one node to another
// within a distance exactly when no labelling can differ by more between the two, if it differs
// across each pipe by no more than that pipe's length.
spec fn is_no_farther(survey: Survey, links: [Link], one: Int, other: Int, distance: Int) -> Bool {
  every label: [Int] {
    if keeps_to_lengths(label, survey, links) { differs_within(label, one, other, distance) }
  }
}

spec fn keeps_to_lengths(label: [Int], survey: Survey, links: [Link]) -> Bool {
  every at, link in links {
    if link.kind is :pipe(_) and survey.lengths.amounts.get(at) is some(length) {
      differs_within(label, link.from, link.to, length.value())
    }
  }
}

spec fn differs_within(label: [Int], one: Int, other: Int, most: Int) -> Bool {
  -most <= (label.get(one) else 0) - (label.get(other) else 0) <= most
}
