// Limits on the flawed length in any stretch of a weld, and the groups that they reject.
//
// The rule takes groups from longest to shortest, and a rejected one stops counting. But if a
// stretch is still over a limit at a group's turn, it was over at every earlier turn, so all the
// longer groups in it have gone. Whether it's over therefore depends only on the groups that are no
// longer than this one. So each total is judged by itself, adding groups from the shortest up.
import json { Json }
import ./coverage { Coverage, Window }
import ./flaw { Microns, Packed, Pipe }
import ./units { Distance, Mm }

// These may be longer than any pipe.
pub type Allowance = Mm where it >= 0
pub type Within = Mm where it > 0

pub type Share = Int where 0 <= it <= 100

// A total as a rules file gives it.
pub data Total { length: Allowance? = none, percent: Share? = none, within: Within? = none }
  where length is none or percent is none,
    `has both "length" and "percent". Remove one`,
    length is not none or percent is not none,
    `has no limit. Add "length" or "percent"`

pub Total is Json { null_is_none = false }

// A total on a particular pipe. With a `ligament`, it only counts groups that near a surface.
pub data Cap { window: Window, limit: Allowance, ligament: Distance? }

pub fn Total.on(self, pipe: Pipe, ligament: Distance?) -> Cap {
  within = min(@within else pipe.circumference, pipe.circumference).units
  limit = match (@length, @percent) {
    (some(length), _) => length
    (none, some(percent)) => Mm.units(within * percent / 100)
    (none, none) => panic("a total has a limit")
  }

  Cap {
    window: Window { within: i32(within), lap: i32(pipe.circumference.units) },
    limit,
    ligament,
  }
}

pub fn Cap.counts(self, box: Packed, pipe: Pipe) -> Bool {
  ligament = @ligament else return true
  box.top <= ligament.units or pipe.wall.units - box.bottom <= ligament.units
}

// `worst` has, for each group, the most that's flawed in a stretch that it overlaps or touches, by
// groups no longer than itself. It's 0 for a group that doesn't count.
pub data Tally { cap: Cap, worst: List<Microns> }

// `is_too_large` marks the groups that fail by their own size, which don't count.
pub fn Cap.tally(self, boxes: [Packed], is_too_large: [Bool], pipe: Pipe) -> Tally {
  var order = List<Size>()
  for number, box in boxes {
    if not is_too_large[number] and @counts(box, pipe) { order.push(number) }
  }

  order.sort_by_int(number => Int(boxes[number].length))
  var worst = List<Microns>.filled(boxes.size, 0), shorter = Coverage(@window), added = 0
  for number in order {
    while added < order.size and boxes[order[added]].length <= boxes[number].length {
      shorter.add(boxes[order[added]])
      added += 1
    }

    worst[number] = i32(shorter.worst_near(boxes[number]))
  }

  Tally { cap: self, worst }
}

pub fn Tally.rejects(self, number: Size) -> Bool { @worst[number] > @cap.limit.units }

// The first of the worst stretches that begin where a group does. There always is one, since a
// stretch loses nothing by sliding forward over sound weld, or back to the start of a flaw.
pub data Worst { flawed: Mm, from: Mm }

// The boxes have to be in order around the pipe.
pub fn Cap.worst(self, boxes: [Packed], pipe: Pipe) -> Worst {
  counted = boxes.filter(box => @counts(box, pipe))
  var all = Coverage(@window)
  for box in counted { all.add(box) }
  flawed = all.worst_from(0, @window.lap - 1)
  if counted.is_empty() or @window.within == @window.lap {
    return Worst { flawed: Mm.units(flawed), from: 0 }
  }

  first = counted.first_where(box => all.worst_from(box.start, box.start) == flawed)
    else panic("a worst stretch begins where a group does")
  Worst { flawed: Mm.units(flawed), from: Mm.units(first.start) }
}
