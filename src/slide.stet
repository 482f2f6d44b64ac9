// How a stretch's flawed length changes as it slides around the pipe. With each micrometre that it
// moves, it may gain a flawed one at its front, and may lose one at its back.
//
// The moves are kept in a tree, so that the highest point of any part of the slide is quick to find
// while flaws are still being added.
import ./flaw { Microns }

pub type Change = gain | loss

// The moves that start at `from` up to `to`. `peak` is the most that gains are ever ahead of losses
// on the way. If it has no halves, all its moves are alike.
pub type Slide {
  pub readonly from: Microns,
  pub readonly to: Microns,
  gains: Microns,
  losses: Microns,
  peak: Microns,
  halves: Box<Halves>?,
}
  claim @from < @to and @gains <= @to - @from and @losses <= @to - @from
  claim match @halves {
    none => (@gains == 0 or @gains == @to - @from)
      and (@losses == 0 or @losses == @to - @from)
      and @peak == max(@gains - @losses, 0)
    some(halves) => halves.first.from == @from
      and halves.first.to == halves.second.from
      and halves.second.to == @to
      and @gains == halves.first.gains + halves.second.gains
      and @losses == halves.first.losses + halves.second.losses
      and @peak
        == max(halves.first.peak, halves.first.gains - halves.first.losses + halves.second.peak)
  }

type Halves { first: Slide, second: Slide }

// Says whether the move that starts at a position has this change.
pub spec fn Slide.has(self, change: Change, position: Int) -> Bool {
  halves = @halves else return @count(change) > 0
  if position < halves.first.to {
    halves.first.has(change, position)
  } else {
    halves.second.has(change, position)
  }
}

// How many of the moves before a position have it.
pub spec fn Slide.before(self, change: Change, position: Int) -> Int {
  halves = @halves else return if @count(change) > 0 { position - @from } else { 0 }
  if position <= halves.first.to {
    halves.first.before(change, position)
  } else {
    halves.first.count(change) + halves.second.before(change, position)
  }
}

pub spec fn Slide.rise(self, position: Int) -> Int {
  @before(:gain, position) - @before(:loss, position)
}

fn even(from: Microns, to: Microns, is_gaining: Bool, is_losing: Bool) -> Slide {
  require from < to

  Slide {
    from,
    to,
    gains: if is_gaining { to - from } else { 0 },
    losses: if is_losing { to - from } else { 0 },
    peak: if is_gaining and not is_losing { to - from } else { 0 },
    halves: none,
  }
}

// A slide in which nothing changes.
pub fn Slide.new(size: Microns) -> Slide {
  require size > 0

  claim result.from == 0 and result.to == size
  claim every change: Change, at: Int { not result.has(change, at) }

  even(0, size, false, false)
}

fn Slide.count(self, change: Change) -> Microns {
  if change is :gain { @gains } else { @losses }
}

// Gives the moves from `low` up to `high` this change, if they don't have it yet.
//
// A part is cut just where it has to be, which keeps the tree small. But at every other level it's
// cut in the middle, so that no order of marks can make the tree over 60 deep.
pub fn Slide.mark(edit self, change: Change, low: Int, high: Int, cuts_in_middle: Bool = true) {
  require low < high

  claim @from == old @from and @to == old @to
  claim every at in @from..@to {
    @has(:gain, at) == ((old self).has(:gain, at) or (change is :gain and low <= at < high))
      and @has(:loss, at) == ((old self).has(:loss, at) or (change is :loss and low <= at < high))
  }

  proof a_full_slide_has_every_move(self, change)
  (from, to) = (@from, @to)
  if high <= from or to <= low or @count(change) == to - from { return }
  if @halves is none {
    (is_gaining, is_losing) = (@gains > 0, @losses > 0)
    if low <= from and to <= high {
      self = even(from, to, is_gaining or change is :gain, is_losing or change is :loss)
      return
    }

    cut = if cuts_in_middle {
      from + (to - from) / 2
    } else {
      i32(if from < low { low } else { high })
    }

    @halves = Box.of(Halves {
      first: even(from, cut, is_gaining, is_losing),
      second: even(cut, to, is_gaining, is_losing),
    })
  }

  edit halves = @halves else panic("it has just been cut")
  if low < halves.first.to { halves.first.mark(change, low, high, not cuts_in_middle) }
  if high > halves.first.to { halves.second.mark(change, low, high, not cuts_in_middle) }
  @gains = halves.first.gains + halves.second.gains
  @losses = halves.first.losses + halves.second.losses
  @peak = max(halves.first.peak, halves.first.gains - halves.first.losses + halves.second.peak)
}

// How many of the moves before a position are losses.
pub fn Slide.losses_before(self, position: Int) -> Int {
  require @from <= position <= @to

  claim result == @before(:loss, position)

  halves = @halves else return if @losses > 0 { position - @from } else { 0 }
  if position <= halves.first.to { return halves.first.losses_before(position) }
  halves.first.losses + halves.second.losses_before(position)
}

// The most that gains are ahead of losses at any position from `low` to `high`, counting from the
// slide's own start.
pub fn Slide.highest(self, low: Int, high: Int) -> Int {
  require @from <= low <= high <= @to

  claim every at in low..=high { @rise(at) <= result }
  claim any at in low..=high { @rise(at) == result }

  proof the_peak_is_the_highest(self)
  proof the_halves_rise_in_turn(self)
  if low == @from and high == @to { return @peak }
  halves = @halves else {
    if @gains == @losses { return 0 }
    return if @gains > 0 { high - @from } else { @from - low }
  }

  (cut, at_cut) = (Int(halves.first.to), Int(halves.first.gains - halves.first.losses))
  if high <= cut { return halves.first.highest(low, high) }
  if low >= cut { return at_cut + halves.second.highest(low, high) }
  max(halves.first.highest(low, cut), at_cut + halves.second.highest(cut, high))
}

pub proof fn counts_run_from_end_to_end(slide: Slide, change: Change) {
  claim slide.before(change, slide.from) == 0
  claim slide.before(change, slide.to) == slide.count(change)

  if slide.halves is some(halves) {
    counts_run_from_end_to_end(halves.first, change)
    counts_run_from_end_to_end(halves.second, change)
  }
}

pub proof fn each_move_counts_once(slide: Slide, change: Change, at: Int) {
  require slide.from <= at < slide.to

  claim slide.before(change, at + 1) == slide.before(change, at) + Int(slide.has(change, at))

  if slide.halves is some(halves) {
    counts_run_from_end_to_end(halves.first, change)
    counts_run_from_end_to_end(halves.second, change)
    if at < halves.first.to {
      each_move_counts_once(halves.first, change, at)
    } else {
      each_move_counts_once(halves.second, change, at)
    }
  }
}

proof fn a_full_slide_has_every_move(slide: Slide, change: Change) {
  claim if slide.count(change) == slide.to - slide.from {
    every at in slide.from..slide.to { slide.has(change, at) }
  }

  if slide.halves is some(halves) {
    a_full_slide_has_every_move(halves.first, change)
    a_full_slide_has_every_move(halves.second, change)
  }
}

proof fn the_halves_rise_in_turn(slide: Slide) {
  claim if slide.halves is some(halves) {
    (every at in slide.from..=halves.first.to { slide.rise(at) == halves.first.rise(at) })
      and every at in halves.first.to..=slide.to {
        slide.rise(at) == halves.first.gains - halves.first.losses + halves.second.rise(at)
      }
  }

  if slide.halves is some(halves) {
    counts_run_from_end_to_end(halves.first, :gain)
    counts_run_from_end_to_end(halves.first, :loss)
    counts_run_from_end_to_end(halves.second, :gain)
    counts_run_from_end_to_end(halves.second, :loss)
  }
}

proof fn the_peak_is_the_highest(slide: Slide) {
  claim every at in slide.from..=slide.to { slide.rise(at) <= slide.peak }
  claim any at in slide.from..=slide.to { slide.rise(at) == slide.peak }

  if slide.halves is some(halves) {
    the_halves_rise_in_turn(slide)
    the_peak_is_the_highest(halves.first)
    the_peak_is_the_highest(halves.second)
  }
}
