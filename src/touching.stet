// Finds which patches touch. A patch is known here by its index in the list.
import ./grid { Cell }
import ./surveys { Patch }

pub spec fn touch(patches: [Patch], a: Int, b: Int) -> Bool {
  0 <= a < patches.size and 0 <= b < patches.size and any here in patches[a].cells {
    any there in patches[b].cells { here.is_beside(there) }
  }
}

// Two patches both list this cell.
pub data SharedCell { cell: Cell }

pub spec fn is_shared(patches: [Patch], cell: Cell) -> Bool {
  any b in 0..patches.size {
    any a in 0..b { patches[a].cells.has(cell) and patches[b].cells.has(cell) }
  }
}

// Returns the patches that each one touches. A list may have repeats, and the patch itself.
pub fn neighbors_of(patches: [Patch]) -> List<List<Size>> fails SharedCell {
  claim if fails SharedCell { cell } { is_shared(patches, cell) }
  claim if succeeds {
    every cell: Cell { not is_shared(patches, cell) }
  }

  claim if succeeds { result.size == patches.size }
  claim if succeeds {
    every a in 0..patches.size {
      every b: Size { result[a].has(b) == touch(patches, a, b) }
    }
  }

  holders = holders_of(patches)
  patches.map(patch => holders_around(patch.cells, holders))
}

// Returns the patch that lists each cell.
fn holders_of(patches: [Patch]) -> Map<Cell, Size> fails SharedCell {
  claim if fails SharedCell { cell } { is_shared(patches, cell) }
  claim if succeeds {
    every at in 0..patches.size {
      every cell in patches[at].cells { result.get(cell) == at }
    }
  }

  claim if succeeds {
    every cell, at in result { at < patches.size and patches[at].cells.has(cell) }
  }

  var holders = Map<Cell, Size>()
  for at, patch in patches {
    for cell in patch.cells {
      if holders.get(cell) is some(holder) and holder != at { fail SharedCell { cell } }
      holders[cell] = at
    }
  }

  holders
}

fn holders_around(cells: [Cell], holders: Map<Cell, Size>) -> List<Size> {
  claim every holder: Size {
    result.has(holder) == any here in cells {
      any there: Cell { here.is_beside(there) and holders.get(there) == holder }
    }
  }

  var found = List<Size>()
  for cell in cells {
    for near in cell.surroundings() {
      if holders.get(near) is some(holder) and found.last() != holder { found.push(holder) }
    }
  }

  found
}
