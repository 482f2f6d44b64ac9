// How much of a stretch of weld is flawed, wherever the stretch starts. Sizes are in micrometres.
import ./flaw { Microns, Packed }
import ./slide { Slide }

// The stretches are `within` long, and the pipe is `lap` around.
pub data Window { within: Microns, lap: Microns } where 0 < within <= lap

// Says whether a box has the micrometre that's `offset` along the stretch that starts at `from`.
pub spec fn Window.has(self, box: Packed, from: Int, offset: Int) -> Bool {
  at = if from + offset < @lap { from + offset } else { from + offset - @lap }
  box.start <= at < box.start + box.length or at + @lap < box.start + box.length
}

pub spec fn Window.is_flawed(self, boxes: [Packed], from: Int, offset: Int) -> Bool {
  any box in boxes { @has(box, from, offset) }
}

// How much of the stretch that starts at `from` has a box at any depth.
pub spec fn Window.flawed(self, boxes: [Packed], from: Int) -> Int {
  opaque

  range_list(0, @within).count(offset => @is_flawed(boxes, from, offset))
}

// Says whether the stretch that starts at `from` overlaps or touches a box.
pub spec fn Window.touches(self, box: Packed, from: Int) -> Bool {
  (from <= box.start + box.length and box.start <= from + @within)
    or from + @lap <= box.start + box.length
    or box.start + @lap <= from + @within
}

// Says whether `most` is the flawed length of the worst stretch that overlaps or touches `box`.
pub spec fn Window.is_worst_near(self, box: Packed, boxes: [Packed], most: Int) -> Bool {
  opaque

  (every from in 0..@lap { not @touches(box, from) or @flawed(boxes, from) <= most })
    and any from in 0..@lap { @touches(box, from) and @flawed(boxes, from) == most }
}

// The flawed lengths that some boxes give a window's stretches.
pub type Coverage {
  pub readonly window: Window,
  pub readonly boxes: ProofOnly<List<Packed>>,
  slide: Slide,
}
  claim @slide.from == 0 and @slide.to == @window.lap
  claim every from in 0..@window.lap {
    @slide.has(:loss, from) == @window.is_flawed(@boxes, from, 0)
      and @slide.has(:gain, from) == @window.is_flawed(@boxes, from, @window.within)
  }

pub fn Coverage.new(window: Window) -> Coverage {
  claim result.window == window and result.boxes.is_empty()

  Coverage { window, boxes: proof_only([]), slide: Slide(window.lap) }
}

pub fn Coverage.add(edit self, box: Packed) {
  require box.start < @window.lap, box.length <= @window.lap

  claim @window == old @window and @boxes == old @boxes + [box]

  @boxes = proof_only(@boxes + [box])
  (start, end) = (Int(box.start), Int(box.start) + Int(box.length))
  (within, lap) = (Int(@window.within), Int(@window.lap))
  @slide.mark(:loss, start, end)
  @slide.mark(:loss, start - lap, end - lap)

  // A stretch's front reaches the box `within` before its back does.
  @slide.mark(:gain, start - within, end - within)
  @slide.mark(:gain, start - within - lap, end - within - lap)
  @slide.mark(:gain, start - within + lap, end - within + lap)
}

// The most that's flawed in any stretch that starts from `low` to `high`.
pub fn Coverage.worst_from(self, low: Int, high: Int) -> Int {
  require 0 <= low <= high < @window.lap

  claim every from in low..=high { @window.flawed(@boxes, from) <= result }
  claim any from in low..=high { @window.flawed(@boxes, from) == result }

  prove every from in low..=high {
    @window.flawed(@boxes, from) == @slide.before(:loss, @window.within) + @slide.rise(from)
  } by {
    the_slide_follows_the_flaws(self, from)
  }

  // The stretch that starts at the datum has all that it will lose in sliding its own length.
  @slide.losses_before(@window.within) + @slide.highest(low, high)
}

// The most that's flawed in any stretch that overlaps or touches a box.
pub fn Coverage.worst_near(self, box: Packed) -> Int {
  require box.start < @window.lap, box.length <= @window.lap

  claim @window.is_worst_near(box, @boxes, result)

  lap = Int(@window.lap)
  (low, high) = (Int(box.start) - Int(@window.within), Int(box.start) + Int(box.length))
  if high - low >= lap { return @worst_from(0, lap - 1) }
  if low < 0 {
    return max(@worst_from(low + lap, lap - 1), @worst_from(0, high))
  }

  if high >= lap {
    return max(@worst_from(low, lap - 1), @worst_from(0, high - lap))
  }

  @worst_from(low, high)
}

// The flawed length of a stretch's first `count` micrometres.
spec fn Window.flawed_up_to(self, boxes: [Packed], from: Int, count: Int) -> Int {
  claim count < 0 or result == range_list(0, count).count(offset => @is_flawed(boxes, from, offset))

  if count <= 0 { return 0 }
  @flawed_up_to(boxes, from, count - 1) + Int(@is_flawed(boxes, from, count - 1))
}

proof fn a_move_changes_only_the_ends(window: Window, boxes: [Packed], from: Int, count: Int) {
  require count >= 0

  claim window.flawed_up_to(boxes, from + 1, count) + Int(window.is_flawed(boxes, from, 0))
    == window.flawed_up_to(boxes, from, count) + Int(window.is_flawed(boxes, from, count))

  if count > 0 { a_move_changes_only_the_ends(window, boxes, from, count - 1) }
}

proof fn the_first_stretch_is_all_lost(all: Coverage, count: Int) {
  require 0 <= count <= all.window.lap

  claim all.window.flawed_up_to(all.boxes, 0, count) == all.slide.before(:loss, count)

  slide.counts_run_from_end_to_end(all.slide, :loss)
  if count > 0 {
    the_first_stretch_is_all_lost(all, count - 1)
    slide.each_move_counts_once(all.slide, :loss, count - 1)
  }
}

proof fn the_slide_follows_the_flaws(all: Coverage, from: Int) {
  require 0 <= from <= all.window.lap

  claim all.window.flawed(all.boxes, from)
    == all.slide.before(:loss, all.window.within) + all.slide.rise(from)

  if from == 0 {
    the_first_stretch_is_all_lost(all, all.window.within)

    // Nothing has been gained or lost yet.
    slide.counts_run_from_end_to_end(all.slide, :gain)
    slide.counts_run_from_end_to_end(all.slide, :loss)
  } else {
    the_slide_follows_the_flaws(all, from - 1)
    a_move_changes_only_the_ends(all.window, all.boxes, from - 1, all.window.within)

    // Those two ends are the move's gain and its loss.
    slide.each_move_counts_once(all.slide, :gain, from - 1)
    slide.each_move_counts_once(all.slide, :loss, from - 1)
  }
}

// A stretch is no less flawed than another, if it has a flaw wherever the other has one.
pub proof fn more_flaws_are_never_better(
  window: Window,
  boxes: [Packed],
  from: Int,
  others: [Packed],
  other_from: Int,
) {
  require every box in boxes {
    every offset in 0..window.within {
      if window.has(box, from, offset) { window.is_flawed(others, other_from, offset) }
    }
  }

  claim window.flawed(boxes, from) <= window.flawed(others, other_from)
}

pub proof fn the_same_boxes_are_as_flawed(window: Window, boxes: [Packed], others: [Packed]) {
  require every box in boxes { others.has(box) }, every box in others { boxes.has(box) }

  claim every from in 0..window.lap {
    window.flawed(boxes, from) == window.flawed(others, from)
  } by {
    // Each is at least as flawed as the other.
    more_flaws_are_never_better(window, boxes, from, others, from)
    more_flaws_are_never_better(window, others, from, boxes, from)
  }
}
