// Sorts indications around the pipe, in place and on every core.
import parallel
import ./indications { Measured }
import ./screen { Scale }
import ./units { Extent, Mm }

const sectors = 256

// An insertion sort is the quickest way to order this few.
const few = 24

// Moves each indication into its sector of the pipe, and returns the sectors' bounds.
fn deal(edit all: [Measured], circumference: Extent) -> [Int; sectors + 1] {
  scale = Scale(0, circumference)
  var bounds = [0; sectors + 1]
  for each in all { bounds[Int(scale.cell(Mm.units(each.flaw.start))) + 1] += 1 }
  for sector in 0..sectors { bounds[sector + 1] += bounds[sector] }

  // Each swap puts one indication in its place. The one that it displaces waits for the next round,
  // so that no swap has to wait for the one before it.
  var next = copy bounds, is_done = false
  while not is_done {
    is_done = true
    for sector in 0..sectors {
      for at in next[sector]..bounds[sector + 1] {
        home = Int(scale.cell(Mm.units(all[at].flaw.start)))
        all.swap(at, next[home])
        next[home] += 1
        is_done = false
      }
    }
  }

  bounds
}

fn insertion_sort(edit part: [Measured]) {
  for from in 1..part.size {
    moved = part[from]
    var to = from
    while to > 0 and part[to - 1].flaw.corner() > moved.flaw.corner() {
      part[to] = part[to - 1]
      to -= 1
    }

    part[to] = moved
  }
}

// Spreads the indications over a few bins each, which leaves them nearly in order.
fn sort_sector(edit part: [Measured]) {
  if part.size <= few { return insertion_sort(edit part) }

  var least = part[0].flaw.corner(), most = least
  for each in part {
    (least, most) = (min(least, each.flaw.corner()), max(most, each.flaw.corner()))
  }

  shift = max((most - least).bit_width() - part.size.bit_width() - 1, 0)
  var next = List.filled(((most - least) >> shift) + 1, 0), total = 0, fullest = 0
  for each in part { next[(each.flaw.corner() - least) >> shift] += 1 }
  for edit count in next {
    fullest = max(fullest, count)
    total += replace(edit count, total)
  }

  if fullest > few { return part.sort_by_int(each => each.flaw.corner()) }
  for each in part.list() {
    edit at = next[(each.flaw.corner() - least) >> shift]
    part[at] = each
    at += 1
  }

  insertion_sort(edit part)
}

// Sorts by start and then by top.
pub fn sort(edit all: [Measured], circumference: Extent) {
  if all.size <= few { return insertion_sort(edit all) }
  bounds = deal(edit all, circumference)
  parallel.parts(edit all, bounds, (_, edit part) => sort_sector(edit part))
}
