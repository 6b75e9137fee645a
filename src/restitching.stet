// Stitches the region again with one district's patches replaced, and saves what's different.
import ./ground { Ground }
import ./lineage { Id, Origins }
import ./rejection { Rejection }
import ./state { Ended, Live, Part, patch_of, State }
import ./stitching { Stitched, Summary }
import ./surveys { Name, Patch }

// Every patch in the region, and for each, the infestations that it continues.
data Region { patches: List<Patch> = [], origins: List<List<Id>> = [] }

pub fn restitch(edit state: State, district: Name, revised: [Patch], surveyed: Ground) {
  region = revised_region(state, district, revised)
  stitched = stitching.stitch(region.patches, surveyed) catch e {
    fail Rejection.shared_cell(e.cell)
  }

  sources = sources_of(stitched, region.origins)
  ids = lineage.identify(sources, state.last_id)

  var altered = remove_other_parts(edit state, district, revised)
  for at, patch in region.patches {
    id = ids[stitched.labels[at]]
    if save_part(edit state, patch, id) { altered.add(id) }
  }

  // Endings come first, so that callers hear of a parent before its children.
  end_other_infestations(edit state, ids, sources)
  for at, summary in stitched.summaries {
    id = ids[at]
    if altered.has(id) or state.live.get(id)?.summary != summary {
      save_live(edit state, id, summary, sources[at])
    }
  }
}

fn revised_region(state: State, district: Name, revised: [Patch]) -> Region {
  var region = Region {}, replaced = Origins()
  for row in state.parts.all() {
    (key, part) = (row.key(), row.value())
    if key.0 == district {
      replaced.add(key.1, part.cells, part.infestation)
    } else {
      region.patches.push(patch_of(key, part))
      region.origins.push([part.infestation])
    }
  }

  for patch in revised {
    region.patches.push(patch)
    region.origins.push(replaced.of_patch(patch))
  }

  region
}

// Returns the earlier infestations that each stitched one continues, in order.
fn sources_of(stitched: Stitched, origins: [List<Id>]) -> List<List<Id>> {
  var sources = List.filled(stitched.summaries.size, List<Id>())
  for at, label in stitched.labels { sources[label].extend(origins[at]) }
  for edit ids in sources {
    ids.sort()
    ids.dedup()
  }

  sources
}

// Returns the infestations that lost a part.
fn remove_other_parts(edit state: State, district: Name, kept: [Patch]) -> Set<Id> {
  names = Set.of(kept.map(patch => copy patch.name))
  var altered = Set<Id>()
  for (key, part) in state.parts.all().under(district).to_list() {
    if names.has(key.1) { continue }
    state.parts.remove(key)
    altered.add(part.infestation)
  }

  altered
}

// Returns false if it was saved just like this already.
fn save_part(edit state: State, patch: Patch, infestation: Id) -> Bool {
  key = (patch.district, patch.name)
  part = Part { area: patch.area, cells: patch.cells, infestation }
  if state.parts.get(key) == part { return false }
  state.parts.put(key, part)
  true
}

fn end_other_infestations(edit state: State, ids: [Id], sources: [List<Id>]) {
  kept = Set.of(ids)
  heirs = lineage.heirs_of(sources)
  for (id, live) in state.live.all().to_list() {
    if kept.has(id) { continue }
    children = if heirs.get(id) is some(indexes) { indexes.map(at => ids[at]) } else { [] }
    state.ended.insert(id, Ended { parents: live.parents, children })
    state.live.remove(id)
    _ = announce(edit state, id, live.change)
  }
}

fn save_live(edit state: State, id: Id, summary: Summary, sources: [Id]) {
  earlier = state.live.get(id)
  change = announce(edit state, id, earlier?.change)
  state.live.put(id, Live { summary, parents: earlier?.parents else sources, change })
  state.last_id = max(state.last_id, id)
}

// Moves an infestation to the end of the changes, and returns its number there.
fn announce(edit state: State, id: Id, previous: Int?) -> Int {
  if previous is some(change) { state.changes.remove(change) }
  state.last_change += 1
  state.changes.insert(state.last_change, id)
  state.last_change
}
