// Random surveys, good and bad, and the replies that README.md allows for each.
import random
import ./grid { Cell, Plot }
import ./surveys { Name, Patch }

pub data Draft {
  district: Name,
  revision: Int,
  ground: List<Plot> = [],
  territory: List<Plot> = [],
  patches: List<Patch> = [],
}

pub const districts: List<Name> = ["west", "middle", "east"]

// Each district has two columns of four cells that its patches are usually in. Sometimes it surveys
// nothing. Its territory, if it has any, is drawn apart from its ground.
pub fn random_draft(edit rng: random.Rng, latest: Map<Name, Draft>) -> Draft {
  at = rng.below(3)
  district = districts[at]
  revision = (latest.get(district)?.revision else 0) + 1
  territory = if rng.below(3) == 0 { [] } else { random_plots(edit rng, 2 * at) }
  if rng.below(8) == 0 { return Draft { district, revision, territory } }

  ground = random_plots(edit rng, 2 * at)
  var cells = List.filled(8 + rng.below(12), List<Cell>())
  for spot in 0..12 {
    cell = Cell { x: 2 * at + spot % 3, y: spot / 3 }
    if times_covered(ground, cell) > 0 { cells[rng.below(cells.size)].push(cell) }
  }

  first_name = rng.below(4)
  patches = List.filled_by(rng.below(5), index => {
    Patch { district, name: "p{first_name + index}", area: 1 + rng.below(3), cells: cells[index] }
  })

  Draft { district, revision, ground, territory, patches }
}

// Cuts two columns and a margin into bands. Now and then a band is left out, or takes in a column
// of the next district.
fn random_plots(edit rng: random.Rng, left: Int) -> List<Plot> {
  top = 3 + rng.below(3)
  var plots = List<Plot>(), y = -1
  while y <= top {
    low = Cell { x: if left == 0 { -1 } else { left }, y }
    right = left + if rng.below(16) == 0 { 2 } else { 1 }
    high = Cell { x: right, y: min(y + rng.below(7), top) }
    if rng.below(10) > 0 { plots.push(Plot { low, high }) }
    y = high.y + 1
  }

  plots
}

// Makes one slip in a survey. It may turn out to be harmless.
pub fn Draft.spoil(edit self, edit rng: random.Rng) {
  anywhere = Cell { x: rng.below(7), y: rng.below(4) }
  extra = Patch { district: @district, name: "extra", area: 1, cells: [] }
  match rng.below(8) {
    0 => @revision = rng.below(@revision + 3)
    1 => @ground.push(Plot { low: anywhere, high: anywhere })
    2 => @patches.push(Patch { ..extra, name: "p{rng.below(5)}" })
    3 => @patches.push(Patch { ..extra, cells: [anywhere] })
    4 => @patches.push(Patch { ..extra, cells: @listed_cells().last_items(1) })
    5 => @ground.clear()
    6 => @territory.push(Plot { low: anywhere, high: anywhere })
    else => if not @patches.is_empty() { @patches[0].area += 1 }
  }
}

// The same survey is written a new way each time: its lines and cells are in any order, a cell may
// be listed twice, and the spacing varies.
pub fn Draft.request(self, edit rng: random.Rng) -> Text {
  var written = copy self
  for edit patch in written.patches {
    if rng.below(4) == 0 and rng.choice(patch.cells) is some(cell) { patch.cells.push(cell) }
    rng.shuffle(edit patch.cells)
  }

  var lines = written.lines().map(line => line.replace(" ", " ".repeat(1 + rng.below(2))))
  rng.shuffle(edit lines)
  "SURVEY {@revision}\n{lines.join("")}END"
}

fn Draft.lines(self) -> List<Text> {
  @ground.map(plot => "GROUND {word(plot.low)} {word(plot.high)}\n")
    + @territory.map(plot => "TERRITORY {word(plot.low)} {word(plot.high)}\n")
    + @patches.map(patch => "PATCH {patch.name} {patch.area} {patch.cells.map(word).join(" ")}\n")
}

// Returns a reply for each of the survey's faults, given each district's latest. It has to get one
// of these, or be accepted if there are none.
pub fn Draft.refusals(self, latest: Map<Name, Draft>) -> List<Text> {
  own = latest.get(@district)
  if own?.revision == @revision and own?.lines().sorted() == @lines().sorted() { return [] }

  revision = own?.revision else 0
  if @revision != revision + 1 { return ["ERR stale {revision}"] }

  var refusals = List<Text>()
  others = latest.values().filter(it => it.district != @district)
  for spot in 0..64 {
    cell = Cell { x: spot % 8 - 1, y: spot / 8 - 1 }
    (ground, territory) = (times_covered(@ground, cell), times_covered(@territory, cell))
    if others.sum(it => times_covered(it.ground, cell)) + ground > 1 or territory > 1 {
      refusals.push("ERR overlap {word(cell)}")
    }

    for other in others {
      in_territory = ground + territory > 0 and times_covered(other.territory, cell) > 0
      on_ground = territory > 0 and times_covered(other.ground, cell) > 0
      if in_territory or on_ground { refusals.push("ERR trespass {word(cell)} {other.district}") }
    }
  }

  for name in @patches.map(patch => copy patch.name) {
    if @patches.count(it => it.name == name) > 1 { refusals.push("ERR duplicate {name}") }
  }

  if @ground == [] and @patches != [] { refusals.push("ERR no-ground") }

  for cell in @listed_cells() {
    if times_covered(@ground, cell) == 0 { refusals.push("ERR outside {word(cell)}") }
    if @patches.count(it => it.cells.has(cell)) > 1 {
      refusals.push("ERR shared-cell {word(cell)}")
    }
  }

  refusals
}

fn Draft.listed_cells(self) -> List<Cell> { @patches.flat_map(patch => patch.cells) }

pub fn times_covered(plots: [Plot], cell: Cell) -> Int {
  plots.count(plot => plot.low.x <= cell.x <= plot.high.x and plot.low.y <= cell.y <= plot.high.y)
}

fn word(cell: Cell) -> Text { "{cell.x},{cell.y}" }
