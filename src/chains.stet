// Groups the patches that chains of touching patches connect. A patch is known here by its index.
part proofs/chains

import ./surveys { Patch }
import ./touching { is_shared, SharedCell, touch }
import ./grid { Cell }

pub spec fn connected(patches: [Patch], a: Int, b: Int) -> Bool {
  any chain: Chain { joins(chain, patches, a, b) }
}

pub spec data Chain { links: List<Int> }

// The chain runs from a to b, and each of its patches touches the next.
pub spec fn joins(chain: Chain, patches: [Patch], a: Int, b: Int) -> Bool {
  links = chain.links
  links.size > 0
    and links[0] == a
    and links[links.size - 1] == b
    and every at in 1..links.size { touch(patches, links[at - 1], links[at]) }
}

// `labels` has each patch's group. The groups are numbered in the order of their first patches.
pub data Grouping { count: Size, labels: List<Int> }

const unlabeled = -1

pub fn group(patches: [Patch]) -> Grouping fails SharedCell {
  claim if fails SharedCell { cell } { is_shared(patches, cell) }
  claim if succeeds {
    every cell: Cell { not is_shared(patches, cell) }
  }

  claim if succeeds { result.labels.size == patches.size }
  claim if succeeds {
    every label in result.labels { 0 <= label < result.count }
  }

  claim if succeeds {
    every a in 0..patches.size {
      every b in 0..patches.size {
        (result.labels[a] == result.labels[b]) == connected(patches, a, b)
      }
    }
  }

  neighbors = touching.neighbors_of(patches)
  var labels = List.filled(patches.size, unlabeled), count: Size = 0
  for start in 0..patches.size {
    invariant every label in labels { unlabeled <= label < count }
    invariant is_exact(patches, labels)  // Each group is whole before the next is begun.

    if labels[start] != unlabeled { continue }
    spread(patches, neighbors, start, count, edit labels)
    count += 1
  }

  Grouping { count, labels }
}

// Each patch that has a label shares it with just the patches that it's connected to.
spec fn is_exact(patches: [Patch], labels: [Int]) -> Bool {
  every a in 0..labels.size {
    every b in 0..labels.size {
      if labels[a] != unlabeled { (labels[a] == labels[b]) == connected(patches, a, b) }
    }
  }
}

// Gives a new label to `start`, and to all that it's connected to.
fn spread(patches: [Patch], neighbors: [List<Size>], start: Size, label: Size, edit labels: [Int]) {
  proved require start < patches.size and patches.size == neighbors.size == labels.size
  proved require every a in 0..patches.size {
    every b: Size { neighbors[a].has(b) == touch(patches, a, b) }
  }

  proved require labels[start] == unlabeled and not labels.has(label) and is_exact(patches, labels)
  claim labels[start] == label and is_exact(patches, labels)
  claim only_adds(old labels, labels, label)

  spec before = labels
  proof connects(Chain { links: [start] }, patches, start, start)
  labels[start] = label
  var found: List<Size> = [start], done: Size = 0
  while done < found.size {
    invariant is_searching(patches, labels, label, start, found, done)
    invariant only_adds(before, labels, label)

    here = found[done]
    for seen, there in neighbors[here] {
      invariant is_searching(patches, labels, label, start, found, done)
      invariant only_adds(before, labels, label) and found.get(done) == here
      invariant every b in neighbors[here][..seen] { b < labels.size and labels[b] == label }

      proof extend(patches, start, here, there)
      proof symmetric(patches, start, there)
      prove before[there] == unlabeled
      if labels[there] != unlabeled { continue }
      labels[there] = label
      found.push(there)
    }

    done += 1
  }

  prove is_closed(patches, labels, label)
  prove every a in 0..labels.size {
    every b in 0..labels.size {
      if labels[a] == label { (labels[b] == label) == connected(patches, a, b) }
    }
  } by {
    symmetric(patches, start, a)
    transitive(patches, a, start, b)
    stays_inside(patches, labels, label, a, b)
  }
}

spec fn only_adds(before: [Int], after: [Int], label: Int) -> Bool {
  before.size == after.size and every at in 0..before.size {
    after[at] == before[at] or (before[at] == unlabeled and after[at] == label)
  }
}
