// Keeps a joined pipe on the route of the run that it replaces, when the model is drawn.
import ./inp
import ./model { Model }
import ./runs { Run }

// These are copied as they were written.
data Point { x: Str, y: Str }

// Returns the [VERTICES] lines of each joined pipe: the run's old bends, and its junctions.
pub fn vertex_lines(model: Model, pipe_runs: [Run]) -> List<Text> {
  network = model.network
  var positions = Map<Str, Point>(), bends = Map<Str, List<Point>>()
  for line in model.lines {
    [id, x, y, ..] = line.fields else continue
    if line.section == :coordinates { positions[id] = Point { x, y } }
    if line.section == :vertices { bends.get_or_insert(id, []).push(Point { x, y }) }
  }

  var lines = List<Text>()
  for run in pipe_runs {
    var route = List<Point>()
    for at, pipe in run.pipes {
      link = network.links[pipe]
      start = run.nodes[at]
      if at > 0 and positions.get(network.nodes[start].id) is some(point) { route.push(point) }
      if bends.get(link.id) is some(points) {
        route.append(if link.from == start { copy points } else { points.reversed() })
      }
    }

    id = network.links[run.pipes[run.survivor]].id
    for point in route { lines.push(inp.format_line([id, point.x, point.y])) }
  }

  lines
}
