// What a district sends, and how large it may be.
import server/store
import ./grid { Cell, Plot }
import ./rejection { Rejection }

// The name of a district or a patch.
pub type Name = Text where is_name(it)

fn is_name(text: Str) -> Bool {
  1 <= text.size <= 64
    and text.bytes.all(c => c.is_letter() or c.is_digit() or c is '-' | '_' | '.')
}

// In square meters. The limit is a million square kilometers.
pub type Area = Int where 1 <= it <= 1_000_000_000_000

// `cells` are where the patch touches the edge of its district's ground, if it does.
pub data Patch { district: Name, name: Name, area: Area, cells: List<Cell> }

// A patch is known by its district, and the name that the district gave it.
pub type PatchKey = (Name, Name)

pub spec fn Patch.key(self) -> PatchKey { (@district, @name) }

// How much room some surveys take. A plot takes one row for each cell of its height.
pub data Load { ground_rows: Int = 0, patches: Int = 0, cells: Int = 0, territory_rows: Int = 0 }

pub Load is store.Row { ground_rows as "rows" }  // its name in saved data

const survey_quota: Load = Load {
  ground_rows: 50_000,
  patches: 10_000,
  cells: 50_000,
  territory_rows: 50_000,
}

// Each survey has the whole region stitched again, so this bounds how long one can take.
pub const region_quota: Load = Load {
  ground_rows: 1_000_000,
  patches: 200_000,
  cells: 1_000_000,
  territory_rows: 1_000_000,
}

pub fn Load.plus(self, other: Load) -> Load {
  Load {
    ground_rows: @ground_rows + other.ground_rows,
    patches: @patches + other.patches,
    cells: @cells + other.cells,
    territory_rows: @territory_rows + other.territory_rows,
  }
}

pub fn Load.fits(self, quota: Load) -> Bool {
  @ground_rows <= quota.ground_rows
    and @patches <= quota.patches
    and @cells <= quota.cells
    and @territory_rows <= quota.territory_rows
}

// A district's whole map, which replaces the one that it sent before.
pub type Survey {
  pub readonly district: Name,
  pub readonly revision: Int,
  pub readonly ground: List<Plot> = [],     // the land that it has surveyed
  pub readonly territory: List<Plot> = [],  // the land that it answers for, surveyed or not
  pub readonly patches: List<Patch> = [],
  pub readonly load: Load = Load {},
}
  claim every patch in @patches { patch.district == @district }
  claim @load.ground_rows == @ground.sum(plot => plot.high.y - plot.low.y + 1) <= 50_000
  claim @load.territory_rows == @territory.sum(plot => plot.high.y - plot.low.y + 1) <= 50_000
  claim @load.patches == @patches.size <= 10_000
  claim @load.cells == @patches.sum(patch => patch.cells.size) <= 50_000

pub fn Survey.new(district: Name, revision: Int) -> Survey { Survey { district, revision } }

pub fn Survey.add_ground(edit self, plot: Plot) {
  claim fails == (old @load.ground_rows + plot.rows() > 50_000)

  @load = within_quota(@load.plus(Load { ground_rows: plot.rows() }))
  @ground.push(plot)
}

pub fn Survey.add_territory(edit self, plot: Plot) {
  claim fails == (old @load.territory_rows + plot.rows() > 50_000)

  @load = within_quota(@load.plus(Load { territory_rows: plot.rows() }))
  @territory.push(plot)
}

pub fn Survey.add_patch(edit self, name: Name, area: Area, take cells: List<Cell>) {
  claim fails == (old @patches.size == 10_000 or old @load.cells + old cells.size > 50_000)

  @load = within_quota(@load.plus(Load { patches: 1, cells: cells.size }))
  @patches.push(Patch { district: @district, name, area, cells })
}

fn within_quota(load: Load) -> Load {
  if not load.fits(survey_quota) { fail Rejection.too_large }
  load
}
