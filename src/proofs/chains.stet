// Lemmas about chains of touching patches.
part of chains

// The patches in `found` are those with this label. They're all connected to `start`, and they
// include all that the first `done` of them touch.
spec fn is_searching(
  patches: [Patch],
  labels: [Int],
  label: Int,
  start: Size,
  found: [Size],
  done: Int,
) -> Bool {
  labels.size == patches.size
    and done <= found.size
    and labels.get(start) == label
    and (every at in found { at < patches.size and connected(patches, start, at) })
    and (every at in 0..patches.size {
      (labels[at] == label) == any it in found { it == at }
    })
    and every i in 0..done {
      every b in 0..patches.size {
        if touch(patches, found[i], b) { labels[b] == label }
      }
    }
}

// Whatever touches a patch with this label has it too.
spec fn is_closed(patches: [Patch], labels: [Int], label: Int) -> Bool {
  labels.size == patches.size and every a in 0..labels.size {
    every b in 0..labels.size {
      if labels[a] == label and touch(patches, a, b) { labels[b] == label }
    }
  }
}

pub proof fn connects(chain: Chain, patches: [Patch], a: Int, b: Int) {
  require joins(chain, patches, a, b)
  claim connected(patches, a, b)
}

proof fn extend(patches: [Patch], a: Int, b: Int, c: Int) {
  require connected(patches, a, b) and touch(patches, b, c)
  claim connected(patches, a, c)

  connects(Chain { links: [b, c] }, patches, b, c)
  transitive(patches, a, b, c)
}

proof fn transitive(patches: [Patch], a: Int, b: Int, c: Int) {
  claim if connected(patches, a, b) and connected(patches, b, c) { connected(patches, a, c) }

  prove every first: Chain {
    every second: Chain {
      if joins(first, patches, a, b) and joins(second, patches, b, c) { connected(patches, a, c) }
    }
  } by {
    connects(Chain { links: first.links + second.links[1..] }, patches, a, c)
  }
}

proof fn symmetric(patches: [Patch], a: Int, b: Int) {
  claim if connected(patches, a, b) { connected(patches, b, a) }

  prove every chain: Chain {
    if joins(chain, patches, a, b) { connected(patches, b, a) }
  } by {
    connects(Chain { links: chain.links.reversed() }, patches, b, a)
  }
}

proof fn stays_inside(patches: [Patch], labels: [Int], label: Int, a: Int, b: Int) {
  require is_closed(patches, labels, label)
  claim if labels.get(a) == label and connected(patches, a, b) { labels.get(b) == label }

  prove every chain: Chain {
    if labels.get(a) == label and joins(chain, patches, a, b) { labels.get(b) == label }
  } by {
    prove every at in 0..chain.links.size { labels.get(chain.links[at]) == label }
  }
}
