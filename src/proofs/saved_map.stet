// Carries what's proved of a list of stitched patches over to the tables in which they're saved.
part of saved_map

// The list has each saved patch once, in any order, and no others.
pub spec fn lists(patches: [Patch], parts: Parts) -> Bool {
  has_distinct_keys(patches)
    and (every patch in patches { has_patch(parts, patch) })
    and every key: PatchKey {
      parts.row(key) is none or any patch in patches { patch.key() == key }
    }
}

// Each label has an identity of its own in `ids`, and each patch is saved under its label's.
pub spec fn follows_labels(parts: Parts, patches: [Patch], labels: [Int], ids: [Id]) -> Bool {
  labels.size == patches.size
    and (every j in 0..ids.size {
      every i in 0..j { ids[i] != ids[j] }
    })
    and every at, patch in patches {
      0 <= labels[at] < ids.size and parts.row(patch.key())?.infestation == ids[labels[at]]
    }
}

spec fn index_of(key: PatchKey, patches: [Patch]) -> Int {
  opaque

  claim -1 <= result < patches.size
  claim if any patch in patches { patch.key() == key } {
    result >= 0 and patches[result].key() == key
  }

  patches.find_where(patch => patch.key() == key) else -1
}

proof fn links(route: Route, parts: Parts, a: PatchKey, b: PatchKey) {
  require runs(route, parts, a, b)
  claim are_linked(parts, a, b)
}

proof fn chains_are_routes(patches: [Patch], parts: Parts, a: Int, b: Int) {
  require lists(patches, parts) and 0 <= a < patches.size and 0 <= b < patches.size
  claim connected(patches, a, b) == are_linked(parts, patches[a].key(), patches[b].key())

  (first, last) = (patches[a].key(), patches[b].key())
  prove every chain: Chain {
    if joins(chain, patches, a, b) { are_linked(parts, first, last) }
  } by {
    links(
      Route { keys: chain.links.map(at => patches.get(at)?.key() else first) },
      parts,
      first,
      last,
    )
  }

  prove every route: Route {
    if runs(route, parts, first, last) { connected(patches, a, b) }
  } by {
    chains.connects(Chain { links: route.keys.map(key => index_of(key, patches)) }, patches, a, b)
  }
}

pub proof fn identities_carry_over(parts: Parts, patches: [Patch], labels: [Int], ids: [Id]) {
  require lists(patches, parts) and follows_labels(parts, patches, labels, ids)
  require every a in 0..patches.size {
    every b in 0..patches.size { (labels[a] == labels[b]) == connected(patches, a, b) }
  }

  claim has_exact_identities(parts)

  prove every a: PatchKey {
    every b: PatchKey {
      if parts.row(a) is some(first) and parts.row(b) is some(second) {
        (first.infestation == second.infestation) == are_linked(parts, a, b)
      }
    }
  } by {
    chains_are_routes(patches, parts, index_of(a, patches), index_of(b, patches))
  }
}

proof fn same_members(a: [Patch], b: [Patch]) {
  require has_distinct_keys(a) and has_distinct_keys(b)
  require every patch: Patch { a.has(patch) == b.has(patch) }
  claim is_permutation(a, b)

  prove every patch: Patch { a.count_of(patch) == b.count_of(patch) }
}

proof fn members_are_saved(parts: Parts, id: Id) {
  claim has_distinct_keys(members(parts, id))
  claim every patch: Patch {
    members(parts, id).has(patch)
      == (has_patch(parts, patch) and parts.row(patch.key())?.infestation == id)
  }
}

proof fn labeled_are_listed(patches: [Patch], labels: [Int], label: Int) {
  require has_distinct_keys(patches)
  claim has_distinct_keys(labeled(patches, labels, label))
  claim every patch: Patch {
    labeled(patches, labels, label).has(patch)
      == any at in 0..patches.size { patches[at] == patch and labels.get(at) == label }
  }

  if patches.size > 0 {
    labeled_are_listed(patches[..patches.size - 1], labels, label)
  }
}

proof fn order_is_ignored(
  summary: Summary,
  a: [Patch],
  b: [Patch],
  surveyed: Land,
  districts: Districts,
) {
  require is_permutation(a, b)
    and describes(summary, a, surveyed)
    and is_ground_of(surveyed, districts)
  claim sums_up(summary, b, districts)
}

proof fn members_are_labeled(parts: Parts, patches: [Patch], labels: [Int], ids: [Id], label: Int) {
  require lists(patches, parts)
    and follows_labels(parts, patches, labels, ids)
    and 0 <= label < ids.size
  claim is_permutation(labeled(patches, labels, label), members(parts, ids[label]))

  members_are_saved(parts, ids[label])
  labeled_are_listed(patches, labels, label)
  same_members(labeled(patches, labels, label), members(parts, ids[label]))
}

// The live infestations are just those in `ids`, and have these summaries.
pub spec fn are_live(lives: Lives, ids: [Id], summaries: [Summary]) -> Bool {
  ids.size == summaries.size and every id: Id {
    (lives.row(id) is none or ids.has(id)) and every at in 0..ids.size {
      if ids[at] == id { lives.row(id)?.summary == summaries[at] }
    }
  }
}

pub proof fn summaries_carry_over(
  state: State,
  patches: [Patch],
  stitched: Stitched,
  ids: [Id],
  surveyed: Land,
) {
  require lists(patches, state.parts) and follows_labels(state.parts, patches, stitched.labels, ids)
  require are_live(state.live, ids, stitched.summaries) and is_ground_of(surveyed, state.districts)
  require every label, summary in stitched.summaries {
    describes(summary, labeled(patches, stitched.labels, label), surveyed)
  }

  claim has_exact_summaries(state.live, state.parts, state.districts)

  prove every label, id in ids {
    sums_up(stitched.summaries[label], members(state.parts, id), state.districts)
  } by {
    members_are_labeled(state.parts, patches, stitched.labels, ids, label)
    order_is_ignored(
      stitched.summaries[label],
      labeled(patches, stitched.labels, label),
      members(state.parts, id),
      surveyed,
      state.districts,
    )
  }
}

pub proof fn plots_apart_have_sole_surveyors(districts: Districts) {
  require every cell: Cell {
    plots_holding(districts.entries().map(row => row.1).flat_map(district => district.ground), cell)
      <= 1
  }

  claim has_sole_surveyors(districts)

  all = districts.entries().map(row => row.1)
  prove every cell: Cell { is_surveyed_once(cell, all) } by { surveyors_add_up(cell, all) }
}

spec fn is_surveyed_once(cell: Cell, all: [District]) -> Bool {
  every j in 0..all.size {
    every i in 0..j {
      not (covers(all[i].ground, cell) and covers(all[j].ground, cell))
    }
  }
}

proof fn surveyors_add_up(cell: Cell, all: [District]) {
  spec count = plots_holding(all.flat_map(district => district.ground), cell)
  claim if count == 0 {
    every district in all { not covers(district.ground, cell) }
  }

  claim if count <= 1 { is_surveyed_once(cell, all) }

  if all.size > 0 { surveyors_add_up(cell, all[..all.size - 1]) }
}
