// Towns for tests to generate, and the models that describe them.

pub type Position = Int where 0 <= it <= 11

pub type Kind =
  | thin
  | small
  | wide
  | main
  | pump
  | valve
  | check_valve
  | closed
  | closed_by_status
  | controlled
  | ruled

pub type HeadLoss = hazen_williams | darcy_weisbach | chezy_manning

// A pipe is 1.1 times `span + 1` long, so that lengths often tie, but aren't exact as floats.
pub data Connection { from: Position, to: Position, kind: Kind, span: u8, minor_loss: u8 }

pub data Use { at: Position, pattern: Bool?, thousandths: u16, is_school: Bool }

// A demand as the model means it.
pub data Demand { at: Int, pattern: Text, category: Text, thousandths: Int }

// Each place hangs from one of the three before it, which makes long branches and runs. `loops`
// adds more links, and a place with no link back starts an island.
pub data Place { back: u8, kind: Kind, is_plain: Bool, span: u8, minor_loss: u8, is_reversed: Bool }

pub data Town {
  places: [Place; 12],
  loops: [Connection?; 3],
  tanks: [Position?; 2],
  has_reservoir: Bool,  // in place of the first tank
  watched: Position?,
  metered: Position?,       // A rule reads its demand.
  uses: List<Use>,          // in [DEMANDS]
  supply: Use?,             // also there, with a minus sign
  inflow: Use?,             // also there, under a pattern that goes below 0
  placeholders: [Use?; 2],  // also there, as 0
  own_uses: List<Use>,      // on a junction's own line, which holds the first of them
  is_metric: Bool,
  head_loss: HeadLoss,
}

// In millimetres, or else in inches.
table diameter_of(kind: Kind, is_metric: Bool) -> Int {
  :thin | true  => 50
  :wide | true  => 160
  :main | true  => 400
  _     | true  => 100
  :thin | false => 2
  :wide | false => 6
  :main | false => 16
  _     | false => 4
}

pub fn is_ordinary(kind: Kind) -> Bool { kind is :thin | :small | :wide | :main }

pub fn Town.widest_small_pipe(self) -> F64 { F64(diameter_of(:small, @is_metric)) }

pub fn Town.links(self) -> List<Connection> {
  var links = List<Connection>()
  for at, place in @places {
    if at == 0 or place.back % 16 == 15 { continue }
    parent = max(at - 1 - place.back % 3, 0)
    (from, to) = if place.is_reversed { (at, parent) } else { (parent, at) }
    kind: Kind = if place.is_plain { :thin } else { place.kind }
    links.push(Connection { from, to, kind, span: place.span, minor_loss: place.minor_loss })
  }

  links + @loops.filter_map(link => link).filter(link => link.from != link.to)
}

pub fn Town.is_junction(self, at: Int) -> Bool {
  not @tanks.any(tank => tank is some(place) and place == at)
}

pub fn Town.listed_demands(self) -> List<Demand> {
  var listed = @uses.map(use => use.demand())
  if @supply is some(use) {
    listed.push(Demand { ..use.demand(), thousandths: -Int(use.thousandths) })
  }

  if @inflow is some(use) { listed.push(Demand { ..use.demand(), pattern: "meter" }) }
  for use in @placeholders.filter_map(use => use) {
    listed.push(Demand { ..use.demand(), thousandths: 0 })
  }

  listed.filter(demand => @is_junction(demand.at))
}

fn Town.own_demand(self, at: Int) -> Demand? {
  use = try @own_uses.first_where(use => use.at == at and @is_junction(at))
  Demand { ..use.demand(), category: "" }
}

// A junction's own line only counts if it has none in [DEMANDS].
pub fn Town.demands(self) -> List<Demand> {
  var demands = @listed_demands()
  for at in 0..12 {
    if demands.any(demand => demand.at == at) { continue }
    if @own_demand(at) is some(demand) { demands.push(demand) }
  }

  demands
}

pub fn Town.can_take_demand(self, at: Int) -> Bool {
  @is_junction(at)
    and not (@metered is some(place) and place == at)
    and not @demands().any(demand => demand.at == at and demand.is_supply())
}

fn Demand.is_supply(self) -> Bool {
  @thousandths < 0 or (@thousandths > 0 and @pattern == "meter")
}

fn Use.demand(self) -> Demand {
  category = if @is_school { "school" } else { "" }
  Demand { at: @at, pattern: pattern_name(@pattern), category, thousandths: @thousandths }
}

fn pattern_name(pattern: Bool?) -> Str {
  match pattern {
    none => ""
    some(is_day) => if is_day { "day" } else { "night" }
  }
}

table option_for(head_loss: HeadLoss) -> Str {
  :hazen_williams => "H-W"
  :darcy_weisbach => "D-W"
  :chezy_manning  => "C-M"
}

// A node's name is its position, and so is a link's.
pub fn Town.text(self) -> Text {
  units = if @is_metric { "LPS" } else { "GPM" }
  var text = "[OPTIONS]\nUnits {units}\nHeadloss {option_for(@head_loss)}\n"
  for at in 0..12 { text.add(@node_text(at)) }
  for id, link in @links() { text.add(@link_text(id, link)) }
  if @watched is some(at) { text.add("[RULES]\nRULE 1\nIF NODE {at} HEAD > 2\n") }
  if @metered is some(at) { text.add("[RULES]\nRULE 2\nIF NODE {at} DEMAND > 2\n") }
  text.add("[DEMANDS]\n")
  for demand in @listed_demands() {
    comment = if demand.category.is_empty() { "" } else { ";{demand.category}" }
    text.add("{demand.at} {demand.thousandths}e-3 {demand.pattern} {comment}\n")
  }

  text + @details()
}

// Gives each node and each link a line in every section that only describes it. Node 3 is drawn at
// (3, 0), and link 3 bends at (3, 1) and then (3, 2).
fn Town.details(self) -> Text {
  var text = "[REACTIONS]\nOrder Bulk 1\nGlobal Wall 2\n[PATTERNS]\nday 1 2\nnight 2 1\n"
  text.add("meter 1 0\nmeter 2 -1\n")
  for at in 0..12 {
    text.add("[COORDINATES]\n{at} {at} 0\n[QUALITY]\n{at} 1\n[TAGS]\nNODE {at} 2\n")
    text.add("[LABELS]\n{at} 0 \"3\" {at}\n{at} 1 \"4\"\n")
    if @is_junction(at) { text.add("[EMITTERS]\n{at} 0\n") }
  }

  for id, link in @links() {
    text.add("[VERTICES]\n{id} {id} 1\n{id} {id} 2\n[TAGS]\nLINK {id} 2\n")
    if not is_ordinary(link.kind) { continue }
    text.add("[REACTIONS]\nBulk {id} 1\nWall {id} 2\n[LEAKAGE]\n{id} 0 0\n[STATUS]\n{id} Open\n")
  }

  text
}

fn Town.node_text(self, at: Int) -> Text {
  if @own_demand(at) is some(demand) {
    return "[JUNCTIONS]\n{at} 5 {demand.thousandths}e-3 {demand.pattern}\n"
  }

  if @is_junction(at) { return "[JUNCTIONS]\n{at} 5\n" }
  is_reservoir = @has_reservoir and @tanks[0] is some(first) and first == at
  if is_reservoir { "[RESERVOIRS]\n{at} 90\n" } else { "[TANKS]\n{at} 50 1 0 5 10 0\n" }
}

fn Town.link_text(self, id: Int, link: Connection) -> Text {
  roughness = match @head_loss {
    :hazen_williams => "{100 + id}"
    :darcy_weisbach => "{id}e-1"
    :chezy_manning => "{9 + id}e-3"
  }

  tenths = 11 * (Int(link.span) + 1)
  sizes = "{tenths / 10}.{tenths % 10} {diameter_of(link.kind, @is_metric)} {roughness}"
  pipe = "[PIPES]\n{id} {link.from} {link.to} {sizes}"
  open = if link.minor_loss == 0 { pipe } else { "{pipe} {link.minor_loss}" }
  match link.kind {
    :thin | :small | :wide | :main => "{open}\n"
    :pump => "[PUMPS]\n{id} {link.from} {link.to} POWER 1\n"
    :valve => "[VALVES]\n{id} {link.from} {link.to} 100 PRV 30\n"
    :check_valve => "{pipe} {link.minor_loss} CV\n"
    :closed => "{open} Closed\n"
    :closed_by_status => "{open}\n[STATUS]\n{id} Closed\n"
    :controlled => "{open}\n[CONTROLS]\nLINK {id} CLOSED AT TIME 3\n"
    :ruled => "{open}\n[RULES]\nRULE R{id}\nIF SYSTEM TIME > 3\nTHEN PIPE {id} STATUS IS CLOSED\n"
  }
}
