// Keeps each district's land, which is its ground and its territory, apart from the others'.
import ./ground { Ground }
import ./rejection { Rejection }
import ./state { Districts }
import ./surveys { Name }

// Ground on another district's ground is left to be refused as an overlap.
pub fn check_trespass(districts: Districts, sender: Name, surveyed: Ground, territory: Ground) {
  for row in districts.all() {
    (name, other) = (row.key(), row.value())
    if name == sender { continue }
    shared = surveyed.shared_with(other.territory)
      else territory.shared_with(other.territory)
      else territory.shared_with(other.plots)
    if shared is some(cell) { fail Rejection.trespass(cell, name) }
  }
}
