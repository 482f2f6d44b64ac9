// Sorts indications around the pipe, in place and on every core.
import parallel
import ./counting
import ./flaw { Microns }
import ./ids { Ids }
import ./indications { Measured }
import ./scale { Scale }
import ./units { Extent }

const sectors = 256

// An insertion sort is the quickest way to order this few.
const few = 24

// Moves each indication into its sector of the pipe, and returns the sectors' bounds.
fn deal(edit all: [Measured], circumference: Extent) -> [Int; sectors + 1] {
  claim is_permutation(all, old all)

  scale = Scale(0, i32(circumference.units))
  var bounds = [0; sectors + 1]
  for each in all { bounds[Int(scale.cell(Int(each.flaw.start))) + 1] += 1 }
  for sector in 0..sectors { bounds[sector + 1] += bounds[sector] }

  // Each swap puts one indication in its place. The one that it displaces waits for the next round,
  // so that no swap has to wait for the one before it.
  var next = copy bounds, is_done = false
  while not is_done {
    is_done = true
    for sector in 0..sectors {
      for at in next[sector]..bounds[sector + 1] {
        home = Int(scale.cell(Int(all[at].flaw.start)))
        all.swap(at, next[home])
        next[home] += 1
        is_done = false
      }
    }
  }

  bounds
}

inline fn is_before(a: Measured, b: Measured, ids: Ids) -> Bool {
  if a.flaw.start != b.flaw.start {
    a.flaw.start < b.flaw.start
  } else {
    ids.get(a.id) < ids.get(b.id)
  }
}

fn insertion_sort(edit part: [Measured], ids: Ids) {
  claim is_permutation(part, old part)

  for from in 1..part.size {
    moved = part[from]
    var to = from
    while to > 0 and is_before(moved, part[to - 1], ids) {
      invariant is_permutation(part.with_item_at(to, moved), old part)

      part[to] = part[to - 1]
      to -= 1
    }

    part[to] = moved
  }
}

// Cuts a sector into bins that are `1 << shift` micrometres long.
data Bins { least: Microns, shift: Int where 0 <= it < 32 }

inline fn Bins.of(self, each: Measured) -> Int { (Int(each.flaw.start) - @least) >> @shift }

// Spreads the indications over a few bins each, which leaves them nearly in order.
fn sort_sector(edit part: [Measured], ids: Ids) {
  claim is_permutation(part, old part)

  if part.size <= few { return insertion_sort(edit part, ids) }

  var least = part[0].flaw.start, most = least
  for each in part {
    (least, most) = (min(least, each.flaw.start), max(most, each.flaw.start))
  }

  shift = max(Int(most - least).bit_width() - part.size.bit_width() - 1, 0)
  bins = Bins { least, shift }
  spec keys = part.map(each => bins.of(each))
  var next = List.filled((Int(most - least) >> shift) + 1, 0), total = 0, fullest = 0
  for done, each in part {
    invariant every bin in 0..next.size { next[bin] == keys[..done].count_of(bin) }
    invariant every key in keys[..done] { key >= 0 }

    next[bins.of(each)] += 1
  }

  for bin in 0..next.size {
    invariant total == counting.start(keys, bin)
    invariant every other in 0..next.size {
      next[other] == if other < bin { counting.start(keys, other) } else { keys.count_of(other) }
    }

    fullest = max(fullest, next[bin])
    total += replace(edit next[bin], total)
  }

  if fullest > few { return part.sort_with((a, b) => is_before(a, b, ids)) }
  for done, each in part.list() {
    // Each indication so far has gone to a place of its own.
    invariant counting.are_placed(old part, keys, done, part)
    invariant every bin in 0..next.size { next[bin] == counting.next(keys, done, bin) }

    proof counting.placing_one_more(old part, keys, done, part)
    edit at = next[bins.of(each)]
    part[at] = each
    at += 1
  }

  proof counting.nothing_is_lost(old part, keys, part)
  insertion_sort(edit part, ids)
}

// Sorts by start and then by id.
pub fn sort(edit all: [Measured], ids: Ids, circumference: Extent) {
  claim is_permutation(all, old all)

  if all.size <= few { return insertion_sort(edit all, ids) }
  bounds = deal(edit all, circumference)
  parallel.parts(edit all, bounds, (_, edit part) => sort_sector(edit part, ids))
}
