// Keeps each district off the others' land, and finds whose territory a cell is in.
import ./faults { trespasses }
import ./grid { Cell, Plot }
import ./land { Land, Strip, strips_of }
import ./rejection { Rejection }
import ./saved_map { answers_for }
import ./state { Districts }
import ./surveys { Name }

// Ground on another district's ground is left to be refused as an overlap.
pub fn check_trespass(districts: Districts, sender: Name, surveyed: Land, territory: Land) {
  claim if fails reason {
    reason is :trespass(cell, owner)
      and owner != sender
      and districts.row(owner) is some(other)
      and trespasses(cell, surveyed.holds(cell), territory.holds(cell), other)
  }

  claim if succeeds {
    every owner: Name {
      if owner != sender and districts.row(owner) is some(other) {
        every cell: Cell {
          not trespasses(cell, surveyed.holds(cell), territory.holds(cell), other)
        }
      }
    }
  }

  for row in districts.all() {
    (name, other) = (row.key(), row.value())
    if name == sender { continue }
    shared = surveyed.shared_with(other.territory)
      else territory.shared_with(other.territory)
      else territory.shared_with(other.ground)
    if shared is some(cell) { fail Rejection.trespass(cell, name) }
  }
}

// One row of a plot of territory.
data Holding { strip: Strip, owner: Frozen<Name> }

pub type Territories { holdings: List<Holding> }
  claim every j in 0..@holdings.size {
    every i in 0..j { @holdings[i].strip.end() < @holdings[j].strip.start() }
  }

spec fn is_held(holdings: [Holding], cell: Cell, name: Name) -> Bool {
  any holding in holdings { holding.strip.holds(cell) and holding.owner.value == name }
}

pub spec fn Territories.gives(self, cell: Cell, name: Name) -> Bool {
  is_held(@holdings, cell, name)
}

// The result is only right about the cells in the window.
pub fn Territories.of(districts: Districts, window: Plot) -> Territories {
  claim every cell: Cell {
    every name: Name {
      if window.holds(cell) {
        result.gives(cell, name) == answers_for(name, cell, districts)
      }
    }
  }

  var holdings = List<Holding>()
  for row in districts.all() {
    invariant every cell: Cell {
      every name: Name {
        if window.holds(cell) {
          is_held(holdings, cell, name)
            == (answers_for(name, cell, districts) and not _rest.rows_left().has(name))
        }
      }
    }

    owner = Frozen.of(row.key())
    strips = strips_of(grid.plots_meeting(row.value().territory, window))
    holdings.append(strips.map(strip => Holding { strip, owner }))
  }

  holdings.sort_by_int(holding => holding.strip.start())
  for at in 1..holdings.size {
    if holdings[at].strip.start() <= holdings[at - 1].strip.end() {
      panic("territories that overlap are never saved")
    }
  }

  Territories { holdings }
}

pub fn Territories.owner_of(self, cell: Cell) -> Frozen<Name>? {
  claim every name: Name { (result?.value == name) == @gives(cell, name) }

  position = cell.position()
  holding = try @holdings.get(@holdings.partition_point(it => it.strip.end() < position))
  if holding.strip.start() <= position { holding.owner } else { none }
}
