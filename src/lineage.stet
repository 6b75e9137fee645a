// Decides which infestations keep their identities across a revised survey, and which descend from
// which.
import ./grid { Cell }
import ./surveys { Name, Patch }

// An infestation's identity. They're given out in order from 1, so a parent's is below its child's.
pub type Id = Int

// The infestations that a district's patches were in, before it revised its survey.
pub type Origins { by_name: Map<Name, Id> = Map(), by_cell: Map<Cell, Id> = Map() }

pub fn Origins.new() -> Origins { Origins {} }

pub fn Origins.add(edit self, name: Name, cells: [Cell], id: Id) {
  @by_name[name] = id
  for cell in cells { @by_cell[cell] = id }
}

// A revised patch continues each earlier one that had its name, or any of its cells.
pub fn Origins.of_patch(self, patch: Patch) -> List<Id> {
  var ids = patch.cells.filter_map(cell => @by_cell.get(cell))
  if @by_name.get(patch.name) is some(id) { ids.push(id) }
  ids
}

// `sources` has, for each infestation, the earlier ones that its patches continue. Returns the
// indexes of the infestations that continue each earlier one.
pub fn heirs_of(sources: [List<Id>]) -> Map<Id, List<Size>> {
  claim every at, ids in sources {
    every id in ids { result.get(id) is some(heirs) and heirs.has(at) }
  }

  var heirs = Map<Id, List<Size>>()
  for at, ids in sources {
    for id in ids { heirs.get_or_insert(id, []).push(at) }
  }

  heirs
}

// Returns each infestation's identity. One that neither merged nor split keeps its source's, and
// the others get those after `last_id`. No list of sources may have repeats.
pub fn identify(sources: [List<Id>], last_id: Id) -> List<Id> {
  require sources.all(ids => ids.all(id => id <= last_id))
  claim result.size == sources.size
  claim every at, id in result { id > last_id or sources[at] == [id] }

  // No two infestations get the same identity.
  claim every j in 0..result.size {
    every i in 0..j { result[i] != result[j] }
  }

  heirs = heirs_of(sources)
  var ids = List<Id>(), newest = last_id
  for at, own_sources in sources {
    invariant ids.size == at and newest >= last_id
    invariant every done, id in ids {
      last_id < id <= newest or (sources[done] == [id] and heirs[id] == [done])
    }

    if own_sources is [source] and heirs[source].size == 1 {
      ids.push(source)
    } else {
      newest += 1
      ids.push(newest)
    }
  }

  ids
}
