// The names in the picture. One that there's no room for is left out, and its shape's tip still
// gives it.
//
// Repairs are named first, then rejected groups and then accepted ones, each in the order of their
// numbers. A repair's name wants the middle of its cut, on `repair_line`, and a group's wants the
// place below its box. A name that has been placed never moves, and each new one is tried against
// those:
// 1. Unless it's a rejected group's, it's left out if its anchor is within its own width of
//    another's, on the same level. This thins out a crowd.
// 2. Otherwise it gets its place, if it overlaps no other name there.
// 3. Otherwise, if it's above `second_line`, it waits for the rest of its kind, so that none of
//    those loses its own place. It then goes on that line, if it overlaps no other name there.
// 4. Otherwise it's left out.
import markup
import ./assessment { Assessment, group_name, repair_name }
import ./figures
import ./svg_canvas {
  Anchor, Paint, RoughScale, picture_width, rough_error, text, wall_top, x_of, y_of,
}

// The room that a name takes.
const character_width = 9.0
const line_height = 14.0

// How far a group's name is below it.
const drop = 15.0

const repair_line = wall_top + 16.0
const second_line = repair_line + line_height

table Kind | is_thinned: Bool | anchor: Anchor | paint: Paint {
  repair   | true             | :middle        | :repair
  rejected | false            | :start         | :rejected_group
  accepted | true             | :start         | :group
}

// `x` and `y` are the name's anchor.
data Place { x: F64, y: F64, left: F64, width: F64 }

// A name is a letter and a number.
inline fn width_of(index: Size) -> F64 { character_width * F64(1 + figures.digit_count(index + 1)) }

fn place_in_cut(middle: F64, index: Size) -> Place {
  width = width_of(index)
  Place { x: middle, y: repair_line, left: middle - width / 2.0, width }
}

// Below a box's lower left corner, as far as the picture's edge allows.
inline fn place_below(corner_x: F64, corner_y: F64, index: Size) -> Place {
  width = width_of(index)
  x = min(corner_x, picture_width - width)
  Place { x, y: corner_y + drop, left: x, width }
}

// These three are only true if they would still be after a move of up to `margin`.
inline fn Place.is_level_with(self, other: Place, margin: F64) -> Bool {
  (@y - other.y).abs() < line_height - margin
}

inline fn Place.is_anchored_near(self, other: Place, margin: F64 = 0.0) -> Bool {
  @is_level_with(other, margin) & ((@x - other.x).abs() < @width - margin)
}

inline fn Place.overlaps(self, other: Place, margin: F64 = 0.0) -> Bool {
  @is_level_with(other, margin)
    & (@left < other.left + other.width - margin)
    & (other.left < @left + @width - margin)
}

const max_pixel_rows = 512

inline fn Place.row(self) -> Int {
  @y.to_int(0, max_pixel_rows - 1) else panic("a name is inside the picture")
}

const nowhere = Place { x: 0.0, y: -100.0, left: 0.0, width: 0.0 }

// The places that names have been given. For each row of pixels, `last_found` has the one that a
// search last found. It nearly always answers the next search too, and changes no result.
type Taken {
  places: List<Place> = [],
  last_found: [Place; max_pixel_rows] = [nowhere; max_pixel_rows],
}

// Says whether any taken place clashes with `wanted`.
inline fn Taken.has_clash(edit self, wanted: Place, clashes: fn(Place) -> Bool) -> Bool {
  if clashes(@last_found[wanted.row()]) { return true }
  found = @places.find_last_where(clashes) else return false
  @last_found[wanted.row()] = @places[found]
  true
}

type Labels { taken: Taken = Taken {}, waiting: List<(Size, Place)> = [], drawn: List<Html> = [] }

// Returns false if the name would overlap another.
inline fn Labels.draw_if_clear(edit self, kind: Kind, index: Size, at: Place) -> Bool {
  if @taken.has_clash(at, other => at.overlaps(other)) { return false }
  name = if kind is :repair { repair_name(index) } else { group_name(index) }
  @taken.places.push(at)
  @drawn.push(text(at.x, at.y, name, kind.anchor, kind.paint.outline))
  true
}

// Every name is placed by this and `add_waiting`, which are the rule at the top.
inline fn Labels.add(edit self, kind: Kind, index: Size, at: Place) {
  if kind.is_thinned and @taken.has_clash(at, other => at.is_anchored_near(other)) { return }
  if @draw_if_clear(kind, index, at) { return }
  if at.y < second_line { @waiting.push((index, Place { ..at, y: second_line })) }
}

fn Labels.add_waiting(edit self, kind: Kind) {
  for (index, at) in replace(edit @waiting, []) { _ = @draw_if_clear(kind, index, at) }
}

// Says whether step 1 or 4 is sure to leave a name out, given only a place within `rough_error` of
// its own. A name that's really a hair above `second_line` would meet the same overlap on it.
inline fn Labels.is_surely_left_out(self, kind: Kind, rough: Place) -> Bool {
  other = @taken.last_found[rough.row()]
  (kind.is_thinned and rough.is_anchored_near(other, rough_error))
    or (rough.y >= second_line and rough.overlaps(other, rough_error))
}

inline fn Labels.add_group(
  edit self,
  kind: Kind,
  index: Size,
  weld: Assessment,
  scale: RoughScale,
) {
  // Nearly all of a large weld's names are left out, so this saves dividing for their exact places.
  box = weld.groups.boxes[index]
  rough = place_below(scale.x_of(box.start), scale.y_of(box.bottom), index)
  if @is_surely_left_out(kind, rough) { return }

  exact = box.unpacked()
  at = place_below(x_of(exact.arc.start, weld.pipe), y_of(exact.bottom, weld.pipe), index)
  @add(kind, index, at)
}

pub fn draw(weld: Assessment) -> List<Html> {
  // No repair's name waits. Each is at least as wide as those before it, so step 1 leaves out any
  // that would overlap one.
  var labels = Labels {}
  for index, cut in weld.cuts {
    for piece in cut.arc.unrolled(weld.pipe.circumference) {
      middle = (x_of(piece.start, weld.pipe) + x_of(piece.start + piece.length, weld.pipe)) / 2.0
      labels.add(:repair, index, place_in_cut(middle, index))
    }
  }

  scale = RoughScale(weld.pipe)
  for index in weld.rejected { labels.add_group(:rejected, index, weld, scale) }
  labels.add_waiting(:rejected)
  for index, is_rejected in weld.is_rejected {
    if not is_rejected { labels.add_group(:accepted, index, weld, scale) }
  }

  labels.add_waiting(:accepted)
  labels.drawn
}
