// Stitches all the districts' patches into whole infestations, and sums each one up.
import ./chains { connected }
import ./grid { Cell }
import ./land { Land }
import ./surveys { Name, Patch }
import ./touching { is_shared, SharedCell }

// An open infestation may go on into ground that nobody has surveyed.
pub type Status = contained | open

pub data Summary { status: Status, area: Int, lead: Name }

// `labels` has, for each patch, the index of its infestation in `summaries`.
pub data Stitched { labels: List<Int>, summaries: List<Summary> }

pub fn stitch(patches: [Patch], surveyed: Land) -> Stitched fails SharedCell {
  claim if fails SharedCell { cell } { is_shared(patches, cell) }
  claim if succeeds {
    every cell: Cell { not is_shared(patches, cell) }
  }

  claim if succeeds { result.labels.size == patches.size }
  claim if succeeds {
    every label in result.labels { 0 <= label < result.summaries.size }
  }

  claim if succeeds {
    every a in 0..patches.size {
      every b in 0..patches.size {
        (result.labels[a] == result.labels[b]) == connected(patches, a, b)
      }
    }
  }

  claim if succeeds {
    every label, summary in result.summaries {
      describes(summary, labeled(patches, result.labels, label), surveyed)
    }
  }

  // No district is told that its patch is contained, when it's connected to one that may go on into
  // unsurveyed ground.
  claim if succeeds {
    every mine in 0..patches.size {
      every other in 0..patches.size {
        if connected(patches, mine, other) and is_exposed(patches[other], surveyed) {
          result.summaries[result.labels[mine]].status == :open
        }
      }
    }
  }

  // No area is lost or counted twice.
  claim if succeeds {
    result.summaries.sum(it => it.area) == patches.sum(patch => patch.area)
  }

  grouping = chains.group(patches)
  groups = gather(patches, grouping.labels, grouping.count)
  Stitched { labels: grouping.labels, summaries: groups.map(parts => summarize(parts, surveyed)) }
}

// The patches that have this label.
pub spec fn labeled(patches: [Patch], labels: [Int], label: Int) -> [Patch] {
  last = patches.last() else return []
  others = labeled(patches[..patches.size - 1], labels, label)
  if labels.get(patches.size - 1) == label { others + [last] } else { others }
}

pub spec fn describes(summary: Summary, parts: [Patch], surveyed: Land) -> Bool {
  summary.area == parts.sum(part => part.area)
    and (summary.status == :open) == (any part in parts { is_exposed(part, surveyed) })
    and leads(summary.lead, parts)
}

pub spec fn is_exposed(patch: Patch, surveyed: Land) -> Bool {
  any here in patch.cells {
    any there: Cell { here.is_beside(there) and not surveyed.holds(there) }
  }
}

// The district has one of the parts, and no district has more of their area.
pub spec fn leads(district: Name, parts: [Patch]) -> Bool {
  (any part in parts { part.district == district })
    and every part in parts { share(part.district, parts) <= share(district, parts) }
}

pub spec fn share(district: Name, parts: [Patch]) -> Int {
  parts.sum(part => if part.district == district { part.area } else { 0 })
}

fn gather(patches: [Patch], labels: [Int], count: Size) -> List<List<Patch>> {
  proved require labels.size == patches.size and every label in labels { 0 <= label < count }
  claim result.size == count
  claim every label, parts in result { parts == labeled(patches, labels, label) }
  claim every at, patch in patches { result[labels[at]].has(patch) }
  claim result.sum(parts => parts.sum(part => part.area)) == patches.sum(patch => patch.area)

  var groups = List.filled(count, List<Patch>())
  for at, patch in patches { groups[labels[at]].push(patch) }

  groups
}

fn summarize(parts: [Patch], surveyed: Land) -> Summary {
  claim describes(result, parts, surveyed)

  Summary {
    status: if parts.all(part => is_enclosed(part, surveyed)) { :contained } else { :open },
    area: parts.sum(part => Int(part.area)),
    lead: lead_of(parts),
  }
}

fn is_enclosed(patch: Patch, surveyed: Land) -> Bool {
  claim result == not is_exposed(patch, surveyed)

  patch.cells.all(cell => cell.surroundings().all(near => surveyed.has(near)))
}

// In a tie, the name that sorts first leads.
fn lead_of(parts: [Patch]) -> Name {
  claim leads(result, parts)

  var shares = Map<Name, Int>()
  for at, part in parts {
    invariant every district: Name {
      (shares.get(district) else 0) == share(district, parts[..at])
    }

    invariant every district: Name {
      shares.has(district) == any done in parts[..at] { done.district == district }
    }

    shares.get_or_insert(part.district, 0) += part.area
  }

  largest = shares.entry_list().min_by(entry => (-entry.value, copy entry.key))
  largest?.key else panic("an infestation has at least one patch")
}
