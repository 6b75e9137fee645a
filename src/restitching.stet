// Stitches the region again with one district's patches replaced, and saves what's different.
import ./land { Land }
import ./lineage { Id, Origins }
import ./rejection { Rejection }
import ./saved_map { belongs, has_distinct_keys, has_patch, is_ground_of, is_stitched, lists }
import ./state { Departures, Ended, Live, Part, Parts, parts_of, patch_of, State }
import ./stitching { Stitched, Summary }
import ./surveys { Name, Patch, PatchKey }
import ./grid { Cell }

// Every patch in the region, and for each, the infestations that it continues.
data Region { patches: List<Patch> = [], origins: List<List<Id>> = [] }

pub fn restitch(edit state: State, district: Name, revised: [Patch], surveyed: Land) {
  proved require has_distinct_keys(revised)
    and every patch in revised { patch.district == district }
  proved require is_ground_of(surveyed, state.districts)
  claim identical(state.districts, old state.districts)
  claim if succeeds { is_stitched(state) }
  claim if succeeds { saved_map.remembers_owners(state, old state) }
  claim if succeeds {
    every patch: Patch {
      has_patch(state.parts, patch) == belongs(patch, old state.parts, district, revised)
    }
  }

  claim if fails reason {
    reason is :shared_cell(cell) and saved_map.would_share(cell, old state.parts, district, revised)
  }

  claim if succeeds {
    every cell: Cell {
      not saved_map.would_share(cell, old state.parts, district, revised)
    }
  }

  region = revised_region(state.parts, district, revised)
  stitched = stitching.stitch(region.patches, surveyed) catch e {
    fail Rejection.shared_cell(e.cell)
  }

  sources = sources_of(stitched, region.origins)
  ids = lineage.identify(sources, state.last_id)

  patch_ids = stitched.labels.map(label => ids[label])
  var altered =
    remove_parts_and_record_departures(edit state.parts, edit state.departures, district, revised)
  also_altered = save_parts_and_record_departures(
    edit state.parts,
    edit state.departures,
    region.patches,
    patch_ids,
  )
  altered.add_all(also_altered)

  // Endings come first, so that callers hear of a parent before its children.
  end_other_infestations(edit state, ids, sources)
  save_summaries(edit state, ids, stitched.summaries, sources, altered)

  prove every key: PatchKey {
    if state.parts.row(key) is some(part) { region.patches.has(saved_map.as_patch(key, part)) }
  }

  prove lists(region.patches, state.parts)
  proof saved_map.identities_carry_over(state.parts, region.patches, stitched.labels, ids)
  proof saved_map.summaries_carry_over(state, region.patches, stitched, ids, surveyed)
}

fn revised_region(parts: Parts, district: Name, revised: [Patch]) -> Region {
  proved require has_distinct_keys(revised)
    and every patch in revised { patch.district == district }
  claim has_distinct_keys(result.patches)
  claim every patch: Patch {
    result.patches.has(patch) == belongs(patch, parts, district, revised)
  }

  var region = Region {}, replaced = Origins()
  for row in parts.all() {
    invariant every patch: Patch {
      region.patches.has(patch)
        == (patch.district != district
          and has_patch(parts, patch)
          and not _rest.rows_left().has(patch.key()))
    }

    (key, part) = (row.key(), row.value())
    if key.0 == district {
      replaced.add(key.1, part.cells, part.infestation)
    } else {
      region.patches.push(patch_of(key, part))
      region.origins.push([part.infestation])
    }
  }

  spec others = region.patches
  for at, patch in revised {
    invariant region.patches == others + revised[..at]

    region.patches.push(patch)
    region.origins.push(replaced.of_patch(patch))
  }

  region
}

// Returns the earlier infestations that each stitched one continues, in order.
fn sources_of(stitched: Stitched, origins: [List<Id>]) -> List<List<Id>> {
  var sources = List.filled(stitched.summaries.size, List<Id>())
  for at, label in stitched.labels { sources[label].extend(origins[at]) }
  for edit ids in sources {
    ids.sort()
    ids.dedup()
  }

  sources
}

// Removes the district's parts that aren't `kept`. Each departs from its infestation, which is
// recorded so that MINE goes on listing it for the district. Returns the infestations that lost a
// part.
fn remove_parts_and_record_departures(
  edit parts: Parts,
  edit departures: Departures,
  district: Name,
  kept: [Patch],
) -> Set<Id> {
  claim every key: PatchKey {
    parts.row(key)
      == if key.0 != district or (any patch in kept { patch.name == key.1 }) {
        (old parts).row(key)
      } else {
        none
      }
  }

  claim saved_map.adds_departures(departures, old departures, parts, old parts)

  names = Set.of(kept.map(patch => copy patch.name))
  prove every name: Name {
    names.has(name) == any patch in kept { patch.name == name }
  }

  var altered = Set<Id>()
  own = parts_of(parts, district)
  for done, (key, part) in own {
    invariant every other: PatchKey {
      is_gone = not names.has(other.1) and any at in 0..done { own[at].0 == other }
      parts.row(other) == if is_gone { none } else { (old parts).row(other) }
    }

    if names.has(key.1) { continue }
    parts.remove(key)
    departures.put((district, part.infestation), ())
    altered.add(part.infestation)
  }

  altered
}

// Saves each patch as a part of its infestation in `ids`, and records a departure if it was in
// another. Returns the infestations that have a new or changed part.
fn save_parts_and_record_departures(
  edit parts: Parts,
  edit departures: Departures,
  patches: [Patch],
  ids: [Id],
) -> Set<Id> {
  proved require has_distinct_keys(patches) and ids.size == patches.size
  claim every at, patch in patches {
    has_patch(parts, patch) and parts.row(patch.key())?.infestation == ids[at]
  }

  claim every key: PatchKey {
    parts.row(key) == (old parts).row(key) or any patch in patches { patch.key() == key }
  }

  claim saved_map.adds_departures(departures, old departures, parts, old parts)

  var altered = Set<Id>()
  for at, patch in patches {
    invariant every later in at..patches.size {
      parts.row(patches[later].key()) == (old parts).row(patches[later].key())
    }

    key = (patch.district, patch.name)
    part = Part { area: patch.area, cells: patch.cells, infestation: ids[at] }
    earlier = parts.get(key)
    if earlier == part { continue }
    if earlier?.infestation is some(left) and left != ids[at] {
      departures.put((patch.district, left), ())
    }

    parts.put(key, part)
    altered.add(ids[at])
  }

  altered
}

fn end_other_infestations(edit state: State, ids: [Id], sources: [List<Id>]) {
  claim every id: Id { state.live.row(id) is none or ids.has(id) }
  claim identical(state.parts, old state.parts) and identical(state.districts, old state.districts)

  kept = Set.of(ids)
  heirs = lineage.heirs_of(sources)
  earlier = state.live.all().to_list()
  for done, (id, live) in earlier {
    invariant every other: Id {
      state.live.row(other) is none
        or kept.has(other)
        or any at in done..earlier.size { earlier[at].0 == other }
    }

    if kept.has(id) { continue }
    children = if heirs.get(id) is some(indexes) { indexes.map(at => ids[at]) } else { [] }
    state.ended.insert(id, Ended { parents: live.parents, children })
    state.live.remove(id)
    _ = announce(edit state, id, live.change)
  }
}

// Saves the infestations whose summaries are new, and those whose parts were `altered`.
fn save_summaries(
  edit state: State,
  ids: [Id],
  summaries: [Summary],
  sources: [List<Id>],
  altered: Set<Id>,
) {
  proved require ids.size == summaries.size and every j in 0..ids.size {
    every i in 0..j { ids[i] != ids[j] }
  }

  proved require every id: Id { state.live.row(id) is none or ids.has(id) }
  claim saved_map.are_live(state.live, ids, summaries)
  claim identical(state.parts, old state.parts) and identical(state.districts, old state.districts)

  for at, summary in summaries {
    id = ids[at]
    if altered.has(id) or state.live.get(id)?.summary != summary {
      save_live(edit state, id, summary, sources[at])
    }
  }
}

fn save_live(edit state: State, id: Id, summary: Summary, sources: [Id]) {
  earlier = state.live.get(id)
  change = announce(edit state, id, earlier?.change)
  state.live.put(id, Live { summary, parents: earlier?.parents else sources, change })
  state.last_id = max(state.last_id, id)
}

// Moves an infestation to the end of the changes, and returns its number there.
fn announce(edit state: State, id: Id, previous: Int?) -> Int {
  if previous is some(change) { state.changes.remove(change) }
  state.last_change += 1
  state.changes.insert(state.last_change, id)

  // A version without MINE recorded no departures, so MINE lists its changes for every district.
  // This marks where those end. On a new map there are none, and the mark is change 1.
  if state.first_tracked_change is none { state.first_tracked_change = state.last_change }
  state.last_change
}
