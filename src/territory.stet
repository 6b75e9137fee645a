// Keeps each district off the others' land, and finds whose territory a cell is in.
import ./grid { Cell }
import ./ground { Ground, Strip, strips_of }
import ./rejection { Rejection }
import ./state { District, Districts }
import ./surveys { Name }

// Ground on another district's ground is left to be refused as an overlap.
pub fn check_trespass(districts: Districts, sender: Name, surveyed: Ground, territory: Ground) {
  for row in districts.all() {
    (name, other) = (row.key(), row.value())
    if name == sender { continue }
    shared = surveyed.shared_with(other.territory)
      else territory.shared_with(other.territory)
      else territory.shared_with(other.plots)
    if shared is some(cell) { fail Rejection.trespass(cell, name) }
  }
}

// One row of a plot of territory. `owner` is an index in `names`.
data Holding { strip: Strip, owner: Size }

pub type Territories { names: List<Name>, holdings: List<Holding> }

pub fn Territories.of(districts: [(Name, District)]) -> Territories {
  var holdings = List<Holding>()
  for owner, (_, district) in districts {
    holdings.append(strips_of(district.territory).map(strip => Holding { strip, owner }))
  }

  holdings.sort_by_int(holding => holding.strip.start())
  Territories { names: districts.map(((name, _)) => copy name), holdings }
}

pub fn Territories.owner_of(self, cell: Cell) -> Str? {
  position = cell.position()
  holding = try @holdings.get(@holdings.partition_point(it => it.strip.end() < position))
  if holding.strip.start() <= position { @names[holding.owner] } else { none }
}
