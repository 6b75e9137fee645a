// What a district sends, and how large it may be.
import ./grid { Plot }
import ./rejection { Rejection }

// The name of a district or a patch.
pub type Name = Text where is_name(it)

fn is_name(text: Str) -> Bool {
  1 <= text.size <= 64
    and text.bytes.all(c => c.is_letter() or c.is_digit() or c is '-' | '_' | '.')
}

// How much room some surveys take. A plot takes one row for each cell of its height.
pub data Load { rows: Int = 0 }

const survey_quota: Load = Load { rows: 50_000 }

// Each survey has the whole region stitched again, so this bounds how long one can take.
pub const region_quota: Load = Load { rows: 1_000_000 }

pub fn Load.plus(self, other: Load) -> Load { Load { rows: @rows + other.rows } }

pub fn Load.fits(self, quota: Load) -> Bool { @rows <= quota.rows }

// A district's whole map, which replaces the one that it sent before.
pub type Survey {
  pub readonly district: Name,
  pub readonly revision: Int,
  pub readonly plots: List<Plot> = [],
  pub readonly load: Load = Load {},
}

pub fn Survey.new(district: Name, revision: Int) -> Survey { Survey { district, revision } }

pub fn Survey.add_plot(edit self, plot: Plot) {
  @reserve(Load { rows: plot.rows() })
  @plots.push(plot)
}

fn Survey.reserve(edit self, more: Load) {
  load = @load.plus(more)
  if not load.fits(survey_quota) { fail Rejection.too_large }
  @load = load
}
