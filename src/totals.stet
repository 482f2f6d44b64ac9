// Limits on the flawed length in any stretch of a weld, and the groups that they reject.
//
// The rule takes groups from longest to shortest, and a rejected one stops counting. But if a
// stretch is still over a limit at a group's turn, it was over at every earlier turn, so all the
// longer groups in it have gone. Whether it's over therefore depends only on the groups that are no
// longer than this one. So each total is judged by itself, adding groups from the shortest up.
import json { Json }
import ./coverage { Coverage, Window }
import ./flaw { Microns, Packed, Pipe }
import ./units { Distance, Mm }

// These may be longer than any pipe.
pub type Allowance = Mm where it >= 0
pub type Within = Mm where it > 0

pub type Share = Int where 0 <= it <= 100

// A total as a rules file gives it.
pub data Total { length: Allowance? = none, percent: Share? = none, within: Within? = none }
  where length is none or percent is none,
    `has both "length" and "percent". Remove one`,
    length is not none or percent is not none,
    `has no limit. Add "length" or "percent"`

pub Total is Json { null_is_none = false }

// A total on a particular pipe. With a `ligament`, it only counts groups that near a surface.
pub data Cap { window: Window, limit: Allowance, ligament: Distance? }

pub fn Total.on(self, pipe: Pipe, ligament: Distance?) -> Cap {
  claim result.window.lap == pipe.circumference.units and result.ligament == ligament
  claim result.window.within == match @within {
    some(stated) if stated <= pipe.circumference => stated.units
    else => pipe.circumference.units
  }

  claim if @length is some(length) { result.limit == length }
  claim if @percent is some(percent) {
    result.limit.units * 100 <= result.window.within * percent < (result.limit.units + 1) * 100
  }

  within = min(@within else pipe.circumference, pipe.circumference).units
  limit = match (@length, @percent) {
    (some(length), _) => length
    (none, some(percent)) => Mm.units(within * percent / 100)
    (none, none) => panic("a total has a limit")
  }

  Cap {
    window: Window { within: i32(within), lap: i32(pipe.circumference.units) },
    limit,
    ligament,
  }
}

pub fn Cap.counts(self, box: Packed, pipe: Pipe) -> Bool {
  ligament = @ligament else return true
  box.top <= ligament.units or pipe.wall.units - box.bottom <= ligament.units
}

// The flawed length that the total finds in the stretch that starts at `from`.
pub spec fn Cap.flawed(self, boxes: [Packed], from: Int, pipe: Pipe) -> Int {
  @window.flawed(boxes.filter(box => @counts(box, pipe)), from)
}

// Says whether no stretch is over the limit.
pub spec fn Cap.is_met(self, boxes: [Packed], pipe: Pipe) -> Bool {
  every from in 0..@window.lap { @flawed(boxes, from, pipe) <= @limit.units }
}

// The boxes that count, and are no longer than `length`.
pub spec fn Cap.peers(self, length: Int, boxes: [Packed], pipe: Pipe) -> [Packed] {
  boxes.filter(box => @counts(box, pipe) and box.length <= length)
}

// `boxes` are the groups that don't fail by their own size.
pub spec fn Cap.rejects(self, box: Packed, boxes: [Packed], pipe: Pipe) -> Bool {
  opaque

  @counts(box, pipe) and any from in 0..@window.lap {
    @window.touches(box, from)
      and @window.flawed(@peers(box.length, boxes, pipe), from) > @limit.units
  }
}

// The boxes that aren't marked.
pub spec fn unmarked(boxes: [Packed], marks: [Bool]) -> [Packed] {
  claim result.size <= boxes.size
  claim every box in result {
    any at in 0..min(boxes.size, marks.size) { boxes[at] == box and not marks[at] }
  }

  claim every at in 0..min(boxes.size, marks.size) { marks[at] or result.has(boxes[at]) }

  if boxes.is_empty() or marks.is_empty() { return [] }
  (if marks[0] { [] } else { [boxes[0]] }) + unmarked(boxes[1..], marks[1..])
}

// `worst` has, for each group, the most that's flawed in a stretch that it overlaps or touches, by
// groups no longer than itself. It's 0 for a group that doesn't count.
pub data Tally { cap: Cap, worst: List<Microns> }

// The numbers of the groups that count, from the shortest up.
fn Cap.by_length(self, boxes: [Packed], is_too_large: [Bool], pipe: Pipe) -> List<Size> {
  require is_too_large.size == boxes.size

  claim every at in result {
    at < boxes.size and not is_too_large[at] and @counts(boxes[at], pipe)
  }

  claim every at, box in boxes { is_too_large[at] or not @counts(box, pipe) or result.has(at) }
  claim every j in 0..result.size {
    every i in 0..j { boxes[result[i]].length <= boxes[result[j]].length }
  }

  var order = List<Size>()
  for number, box in boxes {
    if not is_too_large[number] and @counts(box, pipe) { order.push(number) }
  }

  order.sort_by_int(number => Int(boxes[number].length))
  order
}

// `is_too_large` marks the groups that fail by their own size, which don't count.
pub fn Cap.tally(self, boxes: [Packed], is_too_large: [Bool], pipe: Pipe) -> Tally {
  require is_too_large.size == boxes.size

  spec others = unmarked(boxes, is_too_large)
  claim result.cap == self and result.worst.size == boxes.size
  claim every number, box in boxes {
    if is_too_large[number] or not @counts(box, pipe) {
      result.worst[number] == 0
    } else {
      @window.is_worst_near(box, @peers(box.length, others, pipe), result.worst[number])
    }
  }

  claim every number, box in boxes {
    result.rejects(number) == (not is_too_large[number] and @rejects(box, others, pipe))
  }

  order = @by_length(boxes, is_too_large, pipe)
  var worst = List<Microns>.filled(boxes.size, 0), shorter = Coverage(@window), added = 0
  for turn, number in order {
    invariant 0 <= added <= order.size and shorter.window == @window and worst.size == boxes.size
    invariant shorter.boxes == order[..added].map(at => boxes[at])
    invariant added == 0
      or (turn > 0 and boxes[order[added - 1]].length <= boxes[order[turn - 1]].length)
    invariant every at in 0..boxes.size { order.has(at) or worst[at] == 0 }
    invariant every at in order[..turn] {
      @window.is_worst_near(boxes[at], @peers(boxes[at].length, others, pipe), worst[at])
    }

    box = boxes[number]
    while added < order.size and boxes[order[added]].length <= box.length {
      invariant 0 <= added <= order.size and shorter.window == @window
      invariant shorter.boxes == order[..added].map(at => boxes[at])
      invariant added == 0 or boxes[order[added - 1]].length <= box.length

      shorter.add(boxes[order[added]])
      added += 1
    }

    spec peers = @peers(box.length, others, pipe)
    prove every at in 0..order.size {
      if boxes[order[at]].length <= box.length {
        at < added and shorter.boxes[at] == boxes[order[at]]
      }
    }

    prove every peer in shorter.boxes { peers.has(peer) }
    prove every peer in peers { shorter.boxes.has(peer) }
    proof coverage.the_same_boxes_are_as_flawed(@window, shorter.boxes, peers)
    worst[number] = i32(shorter.worst_near(box))
  }

  Tally { cap: self, worst }
}

pub fn Tally.rejects(self, number: Size) -> Bool { @worst[number] > @cap.limit.units }

// The first of the worst stretches that begin where a group does. There always is one, since a
// stretch loses nothing by sliding forward over sound weld, or back to the start of a flaw.
pub data Worst { flawed: Mm, from: Mm }

// The boxes have to be in order around the pipe.
pub fn Cap.worst(self, boxes: [Packed], pipe: Pipe) -> Worst {
  claim every from in 0..@window.lap { @flawed(boxes, from, pipe) <= result.flawed.units }
  claim any from in 0..@window.lap { @flawed(boxes, from, pipe) == result.flawed.units }

  counted = boxes.filter(box => @counts(box, pipe))
  var all = Coverage(@window)
  for at, box in counted {
    invariant all.window == @window and all.boxes == counted[..at]

    all.add(box)
  }

  flawed = all.worst_from(0, @window.lap - 1)
  if counted.is_empty() or @window.within == @window.lap {
    return Worst { flawed: Mm.units(flawed), from: 0 }
  }

  first = counted.first_where(box => all.worst_from(box.start, box.start) == flawed)
    else panic("a worst stretch begins where a group does")
  Worst { flawed: Mm.units(flawed), from: Mm.units(first.start) }
}
