// Finds the small dead-end branches.
import ./contraction { Step }
import ./network { Network }

// Works inward from the tips, so a branch goes as far back as its pipes are small.
pub fn find(network: Network, max_diameter: F64) -> List<Step> {
  links_at = network.links_at_nodes()
  var degree = links_at.map(links => links.size)
  var is_trimmed = List.filled(network.links.size, false)
  var steps = List<Step>()
  for start in 0..network.nodes.size {
    var tip = start
    while degree[tip] == 1 and network.nodes[tip].can_be_removed() {
      at = links_at[tip].first_where(link => not is_trimmed[link]) else panic("its degree is 1")
      link = network.links[at]
      neighbour = link.other_end(tip)
      is_small = link.kind is :pipe(pipe) and pipe.diameter <= max_diameter
      if not is_small or not link.can_be_removed() { break }

      // EPANET refuses a junction that has no links, so the last pipe of an island stays.
      if degree[neighbour] == 1 { break }

      steps.push(Step { junction: tip, pipe: at })
      is_trimmed[at] = true
      degree[tip] = 0
      degree[neighbour] -= 1
      tip = neighbour
    }
  }

  steps
}
