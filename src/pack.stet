// Which fields move as one in an hour. Two are neighbors if they have the same drift and their own
// starting rectangles meet, and a pack is all the fields that a chain of neighbors joins.
import graph { UnionFind }
import ./chart { Drift }
import ./plane { Bounds }

spec fn are_neighbors(bounds: [Bounds], drifts: [Drift?], i: Int, j: Int) -> Bool {
  0 <= min(i, j)
    and max(i, j) < min(bounds.size, drifts.size)
    and bounds[i].overlaps(bounds[j])
    and drifts[i] == drifts[j]
}

// Whether every field has the same label as its neighbors.
spec fn keeps_neighbors_together(labels: [Size], bounds: [Bounds], drifts: [Drift?]) -> Bool {
  labels.size == bounds.size and every i in 0..bounds.size {
    every j in 0..i {
      if are_neighbors(bounds, drifts, i, j) { labels[i] == labels[j] }
    }
  }
}

// A chain joins two fields just if there's no way to part them without parting some neighbors.
spec fn are_joined(bounds: [Bounds], drifts: [Drift?], i: Int, j: Int) -> Bool {
  0 <= min(i, j) and max(i, j) < bounds.size and every labels: List<Size> {
    if keeps_neighbors_together(labels, bounds, drifts) { labels[i] == labels[j] }
  }
}

spec fn holds(outer: Bounds, inner: Bounds) -> Bool {
  outer.has(inner.low) and outer.has(inner.high)
}

spec fn holds_pack(outer: Bounds, bounds: [Bounds], drifts: [Drift?], i: Int) -> Bool {
  every j, own in bounds {
    if are_joined(bounds, drifts, i, j) { holds(outer, own) }
  }
}

// Whether a rectangle is the smallest that holds all of a field's pack.
pub spec fn is_extent(extent: Bounds, bounds: [Bounds], drifts: [Drift?], i: Int) -> Bool {
  holds_pack(extent, bounds, drifts, i) and every outer: Bounds {
    if holds_pack(outer, bounds, drifts, i) { holds(outer, extent) }
  }
}

// Returns the rectangle round each field's pack.
pub fn extents(bounds: [Bounds], drifts: [Drift?]) -> List<Bounds> {
  claim result.size == bounds.size
  claim every i, extent in result { is_extent(extent, bounds, drifts, i) }

  firsts = first_members(bounds, drifts)
  var grown = copy bounds
  for i, first in firsts {
    invariant every j in 0..i { holds(grown[firsts[j]], bounds[j]) }
    invariant every k, extent in grown {
      every outer: Bounds {
        if holds_pack(outer, bounds, drifts, k) { holds(outer, extent) }
      }
    }

    grown[first] = grown[first].including(bounds[i].low).including(bounds[i].high)
  }

  firsts.map(first => grown[first])
}

// Returns the index of the first field in each field's pack.
fn first_members(bounds: [Bounds], drifts: [Drift?]) -> List<Size> {
  claim keeps_neighbors_together(result, bounds, drifts)
  claim every i, first in result { are_joined(bounds, drifts, i, first) }

  var packs = UnionFind.new()
  for i, own in bounds {
    invariant every k in 0..bounds.size { are_joined(bounds, drifts, k, packs.smallest_in_set(k)) }

    for j, other in bounds[..i] {
      invariant every k in 0..bounds.size {
        are_joined(bounds, drifts, k, packs.smallest_in_set(k))
      }

      invariant every a in 0..=i {
        every b in 0..a {
          if (a < i or b < j) and are_neighbors(bounds, drifts, a, b) {
            packs.smallest_in_set(a) == packs.smallest_in_set(b)
          }
        }
      }

      if own.overlaps(other) and drifts[i] == drifts[j] { _ = packs.union(i, j) }
    }
  }

  packs.labels(bounds.size)
}
