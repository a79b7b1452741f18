// Which fields move as one in an hour. Two are neighbors if they have the same drift and their own
// starting rectangles meet, and a pack is all the fields that a chain of neighbors joins.
import graph { UnionFind }
import ./chart { Drift }
import ./plane { Bounds }

// Returns the rectangle round each field's pack.
pub fn extents(bounds: [Bounds], drifts: [Drift?]) -> List<Bounds> {
  claim result.size == bounds.size

  firsts = first_members(bounds, drifts)
  var grown = copy bounds
  for i, first in firsts {
    grown[first] = grown[first].including(bounds[i].low).including(bounds[i].high)
  }

  firsts.map(first => grown[first])
}

// Returns the index of the first field in each field's pack.
fn first_members(bounds: [Bounds], drifts: [Drift?]) -> List<Size> {
  var packs = UnionFind.new()
  for i, own in bounds {
    for j, other in bounds[..i] {
      if own.overlaps(other) and drifts[i] == drifts[j] { _ = packs.union(i, j) }
    }
  }

  packs.labels(bounds.size)
}
