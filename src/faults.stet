// What each refusal of a survey means, for claims. None of this runs.
import ./grid { Cell, covers, Plot }
import ./land { plots_holding }
import ./rejection { Rejection }
import ./saved_map
import ./state { District, Districts, State }
import ./surveys { Patch, Survey }

// Whether a survey has the fault that it's refused for. `proposed` is the districts with it among
// them.
pub spec fn is_fair(reason: Rejection, survey: Survey, before: State, proposed: Districts) -> Bool {
  match reason {
    :stale(latest) => latest == before.revision(survey.district) and survey.revision != latest + 1
    :overlap(cell) => is_own_fault(reason, survey.patches, survey.ground)
      or plots_holding(survey.territory, cell) > 1
      or is_region_fault(reason, proposed)
    :trespass(cell, owner) => owner != survey.district
      and before.districts.row(owner) is some(other)
      and trespasses(cell, covers(survey.ground, cell), covers(survey.territory, cell), other)
    :region_full => is_region_fault(reason, proposed)
    :duplicate(_) | :no_ground | :outside(_) => is_own_fault(reason, survey.patches, survey.ground)
    :shared_cell(cell) => saved_map.would_share(cell, before.parts, survey.district, survey.patches)
    else => false
  }
}

// Whether taking a cell, as ground or as territory, trespasses on the other district.
pub spec fn trespasses(cell: Cell, as_ground: Bool, as_territory: Bool, other: District) -> Bool {
  ((as_ground or as_territory) and covers(other.territory, cell))
    or (as_territory and covers(other.ground, cell))
}

pub spec fn is_own_fault(reason: Rejection, patches: [Patch], ground: [Plot]) -> Bool {
  match reason {
    :overlap(cell) => plots_holding(ground, cell) > 1
    :duplicate(name) => patches.count(patch => patch.name == name) > 1
    :no_ground => patches.size > 0 and ground.size == 0
    :outside(cell) => (any patch in patches { patch.cells.has(cell) }) and not covers(ground, cell)
    else => false
  }
}

pub spec fn is_region_fault(reason: Rejection, districts: Districts) -> Bool {
  all = districts.entries().map(row => row.1)
  match reason {
    :overlap(cell) => plots_holding(all.flat_map(district => district.ground), cell) > 1
    :region_full => all.sum(it => it.load.ground_rows) > 1_000_000
      or all.sum(it => it.load.patches) > 200_000
      or all.sum(it => it.load.cells) > 1_000_000
      or all.sum(it => it.load.territory_rows) > 1_000_000
    else => false
  }
}

// A patch is in some plot even if it lists no cells.
pub spec fn can_lie_in(patch: Patch, ground: [Plot]) -> Bool {
  ground.size > 0 and every cell in patch.cells { covers(ground, cell) }
}
