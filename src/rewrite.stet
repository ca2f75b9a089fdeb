// Writes the reduced model by editing the original's lines, so that what isn't affected stays as
// its author wrote it.
import big
import ./demands
import ./drawing
import ./inp { Line, Section }
import ./model { Model }
import ./inlining
import ./reduction { Reduction }
import ./runs { Run }

type Edit = keep | drop | replace(Text)

// Lines to add before the line at this index.
data Addition { before: Size, lines: List<Text>, is_new_section: Bool = false }

// Where the reduced model gives a node's demand.
type Placement =
  | unchanged                     // wherever the original did
  | removed                       // at its home
  | demands_section               // all in new lines of [DEMANDS]
  | own_line(fields: List<Text>)  // as one number and pattern, with no line in [DEMANDS]

type Rewriter {
  model: read Model,
  reduction: read Reduction,
  placements: List<Placement>,  // by node
}

pub fn reduced_lines(
  model: Model,
  reduction: Reduction,
  pipe_runs: [Run],
  inline_demands: Bool,
) -> List<Text> {
  placements = place_demands(model, reduction, inline_demands)
  rewriter = Rewriter { model, reduction, placements }
  var additions = [
    add_to_section(model.lines, :demands, rewriter.demand_lines()),
    add_to_section(model.lines, :vertices, drawing.vertex_lines(model, pipe_runs)),
  ]

  // The model's last section has to be finished before a new one begins.
  additions.sort_by(addition => addition.is_new_section)
  var lines = List<Text>()
  for at in 0..=model.lines.size {
    for addition in additions {
      if addition.before == at { lines.extend(addition.lines) }
    }

    line = model.lines.get(at) else break
    match rewriter.edit_for(line) {
      :keep => lines.push(line.text)
      :drop => {}
      :replace(text) => lines.push(text)
    }
  }

  lines
}

// A junction that gains demand has all of it written anew in [DEMANDS]. With `inline_demands`, any
// junction that would have had lines there uses its own line instead, if that can stand for them.
fn place_demands(model: Model, reduction: Reduction, inline_demands: Bool) -> List<Placement> {
  contraction = reduction.contraction
  var placements = List.filled_by(model.network.nodes.size, node => {
    if contraction.is_node_removed(node) { Placement.removed } else { Placement.unchanged }
  })

  for demand in model.demands.entries {
    home = contraction.home[demand.junction]
    if home != demand.junction { placements[home] = :demands_section }
  }

  if not inline_demands { return placements }
  for node, inlined in inlining.at_nodes(reduction.demands, placements.size) {
    would_have_lines = placements[node] is :demands_section
      or (placements[node] is :unchanged and model.demands.has_demand_line[node])
    if not would_have_lines { continue }
    match inlined {
      :zero => placements[node] = :own_line(["0"])
      :single(pattern, amount) =>
        placements[node] = :own_line(demand_fields(model, amount, pattern))
      :mixed => {}
    }
  }

  placements
}

fn demand_fields(model: Model, amount: big.Integer, pattern: Str) -> List<Text> {
  var fields: List<Text> = [model.demands.format(amount)]
  if not pattern.is_empty() { fields.push(pattern) }
  fields
}

// Adds lines at the end of a section, or in a new one at the end of the model.
fn add_to_section(old_lines: [Line], section: Section, take lines: List<Text>) -> Addition {
  last = old_lines.find_last_where(line => line.section == section and not line.text.is_blank())
  if last is some(at) { return Addition { before: at + 1, lines } }

  before = old_lines.find_where(line => line.section == :end) else old_lines.size
  if not lines.is_empty() {
    lines.insert(0, "[{section.name.upper_ascii()}]")
    lines.push("")
  }

  Addition { before, lines, is_new_section: true }
}

fn Rewriter.edit_for(self, line: Line) -> Edit {
  if line.fields.is_empty() { return :keep }
  match line.section {
    :junctions => @edit_junction(line)
    :pipes => @edit_pipe(line)
    :leakage => drop_if(@names_removed_link(line, 0))
    :vertices => drop_if(@names_removed_link(line, 0) or @names_joined_pipe(line))
    :emitters | :coordinates => drop_if(@names_removed_node(line, 0))
    :demands => drop_if(demands.is_demand_line(line) and @placement_for(line) is not :unchanged)
    :tags => drop_if(
      (line.has_keyword(0, "NODE") and @names_removed_node(line, 1))
        or (line.has_keyword(0, "LINK") and @names_removed_link(line, 1))
    )
    :labels => @edit_label(line)

    // With one more field, these give a range of names, whose bounds don't have to exist.
    :status => drop_if(line.fields.size < 3 and @names_removed_link(line, 0))
    :quality => drop_if(line.fields.size < 3 and @names_removed_node(line, 0))
    :reactions => drop_if(
      line.fields.size < 4
        and line.has_any_keyword(0, ["BULK", "WALL"])
        and @names_removed_link(line, 1)
    )

    // Whatever these name is kept.
    :reservoirs | :tanks | :pumps | :valves | :controls | :rules | :sources => :keep
    :energy | :mixing | :report | :options | :unknown => :keep
    :title | :patterns | :curves | :times | :backdrop | :end => :keep
  }
}

fn drop_if(is_gone: Bool) -> Edit {
  if is_gone { :drop } else { :keep }
}

fn Rewriter.node_at(self, line: Line, at: Int) -> Size? {
  @model.network.node_by_id.get(try line.fields.get(at))
}

fn Rewriter.link_at(self, line: Line, at: Int) -> Size? {
  @model.network.link_by_id.get(try line.fields.get(at))
}

fn Rewriter.names_removed_node(self, line: Line, at: Int) -> Bool {
  @node_at(line, at) is some(node) and @reduction.contraction.is_node_removed(node)
}

fn Rewriter.names_removed_link(self, line: Line, at: Int) -> Bool {
  @link_at(line, at) is some(link) and @reduction.contraction.is_link_removed[link]
}

fn Rewriter.names_joined_pipe(self, line: Line) -> Bool {
  @link_at(line, 0) is some(link) and @reduction.joined.has(link)
}

// The line is a junction's own, or one of its demands.
fn Rewriter.placement_for(self, line: Line) -> read Placement {
  from self

  @placements[@node_at(line, 0) else panic("every junction was read")]
}

fn Rewriter.edit_junction(self, line: Line) -> Edit {
  demand: List<Text> = match @placement_for(line) {
    :unchanged => return :keep
    :removed => return :drop
    :own_line(fields) => fields

    // EPANET would ignore a demand that was left on the junction's own line, but a person, or
    // another program, might count it twice.
    :demands_section => if line.fields.size > 2 { ["0"] } else { return :keep }
  }

  start: List<Text> = [line.fields[0], line.fields.get(1) else "0"]
  :replace(inp.format_line(start + demand, line.comment))
}

fn Rewriter.edit_pipe(self, line: Line) -> Edit {
  at = @link_at(line, 0) else panic("every pipe was read")
  pipe = @reduction.joined.get(at) else return drop_if(@reduction.contraction.is_link_removed[at])
  link = @model.network.links[at]
  (from, to) = @reduction.contraction.ends(link)
  nodes = @model.network.nodes
  sizes = [pipe.length, pipe.diameter, pipe.roughness, pipe.minor_loss].map(size => "{size}")
  :replace(
    inp.format_line([link.id, nodes[from].id, nodes[to].id] + sizes + ["Open"], line.comment)
  )
}

// A position, the label's text, and perhaps the node that it's anchored to.
fn Rewriter.edit_label(self, line: Line) -> Edit {
  anchor = @node_at(line, 3) else return :keep
  if not @reduction.contraction.is_node_removed(anchor) { return :keep }
  var fields = line.fields.map(field => "{field}")
  fields[3] = @model.network.nodes[@reduction.contraction.home[anchor]].id
  :replace(inp.format_line(fields, line.comment))
}

fn Rewriter.demand_lines(self) -> List<Text> {
  listed = @reduction.demands.filter(demand => @placements[demand.junction] is :demands_section)
  listed.sorted_by(demand => demand.junction).map(demand => {
    fields = demand_fields(@model, demand.amount, demand.pattern)
    inp.format_line([@model.network.nodes[demand.junction].id] + fields, demand.category)
  })
}
