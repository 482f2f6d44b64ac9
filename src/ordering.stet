// Sorts indications around the pipe, in place and on every core.
import parallel
import ./ids { Ids }
import ./indications { Measured }
import ./scale { Scale }
import ./units { Extent }

const sectors = 256

// An insertion sort is the quickest way to order this few.
const few = 24

// Moves each indication into its sector of the pipe, and returns the sectors' bounds.
fn deal(edit all: [Measured], circumference: Extent) -> [Int; sectors + 1] {
  scale = Scale(0, i32(circumference.units))
  var bounds = [0; sectors + 1]
  for each in all { bounds[Int(scale.cell(Int(each.flaw.start))) + 1] += 1 }
  for sector in 0..sectors { bounds[sector + 1] += bounds[sector] }

  // Each swap puts one indication in its place. The one that it displaces waits for the next round,
  // so that no swap has to wait for the one before it.
  var next = copy bounds, is_done = false
  while not is_done {
    is_done = true
    for sector in 0..sectors {
      for at in next[sector]..bounds[sector + 1] {
        home = Int(scale.cell(Int(all[at].flaw.start)))
        all.swap(at, next[home])
        next[home] += 1
        is_done = false
      }
    }
  }

  bounds
}

inline fn is_before(a: Measured, b: Measured, ids: Ids) -> Bool {
  if a.flaw.start != b.flaw.start {
    a.flaw.start < b.flaw.start
  } else {
    ids.get(a.id) < ids.get(b.id)
  }
}

fn insertion_sort(edit part: [Measured], ids: Ids) {
  for from in 1..part.size {
    moved = part[from]
    var to = from
    while to > 0 and is_before(moved, part[to - 1], ids) {
      part[to] = part[to - 1]
      to -= 1
    }

    part[to] = moved
  }
}

// Spreads the indications over a few bins each, which leaves them nearly in order.
fn sort_sector(edit part: [Measured], ids: Ids) {
  if part.size <= few { return insertion_sort(edit part, ids) }

  var least = Int(part[0].flaw.start), most = least
  for each in part {
    (least, most) = (min(least, Int(each.flaw.start)), max(most, Int(each.flaw.start)))
  }

  shift = max((most - least).bit_width() - part.size.bit_width() - 1, 0)
  var next = List.filled(((most - least) >> shift) + 1, 0), total = 0, fullest = 0
  for each in part { next[(Int(each.flaw.start) - least) >> shift] += 1 }
  for edit count in next {
    fullest = max(fullest, count)
    total += replace(edit count, total)
  }

  if fullest > few { return part.sort_with((a, b) => is_before(a, b, ids)) }
  for each in part.list() {
    edit at = next[(Int(each.flaw.start) - least) >> shift]
    part[at] = each
    at += 1
  }

  insertion_sort(edit part, ids)
}

// Sorts by start and then by id.
pub fn sort(edit all: [Measured], ids: Ids, circumference: Extent) {
  if all.size <= few { return insertion_sort(edit all, ids) }
  bounds = deal(edit all, circumference)
  parallel.parts(edit all, bounds, (_, edit part) => sort_sector(edit part, ids))
}
