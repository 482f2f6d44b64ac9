// How much of a stretch of weld is flawed, wherever the stretch starts. Sizes are in micrometres.
import ./flaw { Microns, Packed }
import ./slide { Slide }

// The stretches are `within` long, and the pipe is `lap` around.
pub data Window { within: Microns, lap: Microns } where 0 < within <= lap

// The flawed lengths that some boxes give a window's stretches.
pub type Coverage { window: Window, slide: Slide }

pub fn Coverage.new(window: Window) -> Coverage { Coverage { window, slide: Slide(window.lap) } }

pub fn Coverage.add(edit self, box: Packed) {
  require box.start < @window.lap, box.length <= @window.lap

  (start, end) = (Int(box.start), Int(box.start) + Int(box.length))
  (within, lap) = (Int(@window.within), Int(@window.lap))
  @slide.mark(:loss, start, end)
  @slide.mark(:loss, start - lap, end - lap)

  // A stretch's front reaches the box `within` before its back does.
  @slide.mark(:gain, start - within, end - within)
  @slide.mark(:gain, start - within - lap, end - within - lap)
  @slide.mark(:gain, start - within + lap, end - within + lap)
}

// The most that's flawed in any stretch that starts from `low` to `high`.
pub fn Coverage.worst_from(self, low: Int, high: Int) -> Int {
  require 0 <= low <= high < @window.lap

  // The stretch that starts at the datum has all that it will lose in sliding its own length.
  @slide.losses_before(@window.within) + @slide.highest(low, high)
}

// The most that's flawed in any stretch that overlaps or touches a box.
pub fn Coverage.worst_near(self, box: Packed) -> Int {
  require box.start < @window.lap, box.length <= @window.lap

  lap = Int(@window.lap)
  (low, high) = (Int(box.start) - Int(@window.within), Int(box.start) + Int(box.length))
  if high - low >= lap { return @worst_from(0, lap - 1) }
  if low < 0 {
    return max(@worst_from(low + lap, lap - 1), @worst_from(0, high))
  }

  if high >= lap {
    return max(@worst_from(low, lap - 1), @worst_from(0, high - lap))
  }

  @worst_from(low, high)
}
