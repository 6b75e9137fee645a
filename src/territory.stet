// Keeps each district off the others' land, and finds whose territory a cell is in.
import ./faults { trespasses }
import ./grid { Cell, Plot }
import ./ground { Ground, Strip, strips_of }
import ./rejection { Rejection }
import ./state { Districts }
import ./surveys { Name }

// Ground on another district's ground is left to be refused as an overlap.
pub fn check_trespass(districts: Districts, sender: Name, surveyed: Ground, territory: Ground) {
  claim if fails reason {
    reason is :trespass(cell, owner)
      and owner != sender
      and districts.row(owner) is some(other)
      and trespasses(cell, surveyed.holds(cell), territory.holds(cell), other)
  }

  claim if succeeds {
    every owner: Name {
      if owner != sender and districts.row(owner) is some(other) {
        every cell: Cell {
          not trespasses(cell, surveyed.holds(cell), territory.holds(cell), other)
        }
      }
    }
  }

  for row in districts.all() {
    (name, other) = (row.key(), row.value())
    if name == sender { continue }
    shared = surveyed.shared_with(other.territory)
      else territory.shared_with(other.territory)
      else territory.shared_with(other.plots)
    if shared is some(cell) { fail Rejection.trespass(cell, name) }
  }
}

// One row of a plot of territory.
data Holding { strip: Strip, owner: Frozen<Name> }

pub type Territories { holdings: List<Holding> }

// The result is only right about the cells in the window.
pub fn Territories.of(districts: Districts, window: Plot) -> Territories {
  var holdings = List<Holding>()
  for row in districts.all() {
    owner = Frozen.of(row.key())
    strips = strips_of(grid.plots_meeting(row.value().territory, window))
    holdings.append(strips.map(strip => Holding { strip, owner }))
  }

  holdings.sort_by_int(holding => holding.strip.start())
  Territories { holdings }
}

pub fn Territories.owner_of(self, cell: Cell) -> Frozen<Name>? {
  position = cell.position()
  holding = try @holdings.get(@holdings.partition_point(it => it.strip.end() < position))
  if holding.strip.start() <= position { holding.owner } else { none }
}
