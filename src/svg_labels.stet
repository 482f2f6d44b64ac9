// The names in the picture. One that there's no room for is left out, and its shape's tip still
// gives it.
import markup
import ./assessment { Assessment, group_name, stretch_name }
import ./figures
import ./svg_canvas {
  Anchor, Paint, RoughScale, picture_width, rough_error, text, wall_top, x_of, y_of,
}

const max_pixel_rows = 512

// The room that a name takes.
const character_width = 9.0
const line_height = 14.0

// How far a group's name is below it.
const drop = 15.0

const repair_line = wall_top + 16.0

// A group's name moves down to here if a repair's has its place.
const second_line = repair_line + line_height

// `x` and `y` are the name's anchor.
data Place { x: F64, y: F64, left: F64, width: F64 }

// In these three, `margin` is how far inside the limit the name has to be.
inline fn Place.is_level_with(self, name: Place, margin: F64) -> Bool {
  (@y - name.y).abs() < line_height - margin
}

inline fn Place.overlaps(self, name: Place, margin: F64 = 0.0) -> Bool {
  @is_level_with(name, margin)
    & (name.left < @left + @width - margin)
    & (@left < name.left + name.width - margin)
}

// A repair's or an accepted group's name is left out if it's this near to an earlier one. For two
// repairs, that rules out an overlap too, since the later name is never the shorter.
inline fn Place.crowds(self, name: Place, margin: F64 = 0.0) -> Bool {
  @is_level_with(name, margin) & ((@x - name.x).abs() < name.width - margin)
}

inline fn Place.row(self) -> Int {
  @y.to_int(0, max_pixel_rows - 1) else panic("a name is inside the picture")
}

// A group's name goes below its box's lower left corner, as far as the picture's edge allows.
inline fn place_below(corner_x: F64, corner_y: F64, index: Size) -> Place {
  width = character_width * F64(1 + figures.digit_count(index + 1))
  x = min(corner_x, picture_width - width)
  Place { x, y: corner_y + drop, left: x, width }
}

const nowhere = Place { x: 0.0, y: -100.0, left: 0.0, width: 0.0 }

// For each row of pixels, `in_the_way` has the place that last kept a name out. It's nearly always
// in the way of the next one too, which saves a search. `moved` has the groups whose names are
// waiting for a place on the second line.
type Labels {
  places: List<Place> = [],
  in_the_way: [Place; max_pixel_rows] = [nowhere; max_pixel_rows],
  moved: List<(Size, Place)> = [],
  drawn: List<Html> = [],
}

inline fn Labels.keeps_out(edit self, at: Place, is_in_the_way: fn(Place) -> Bool) -> Bool {
  if is_in_the_way(@in_the_way[at.row()]) { return true }
  found = @places.find_last_where(is_in_the_way) else return false
  @in_the_way[at.row()] = @places[found]
  true
}

fn Labels.add(edit self, at: Place, name: Str, anchor: Anchor, paint: Paint) {
  @places.push(at)
  @drawn.push(text(at.x, at.y, name, anchor, paint.outline))
}

fn Labels.add_repair(edit self, middle: F64, name: Str) {
  width = character_width * F64(name.size)
  at = Place { x: middle, y: repair_line, left: middle - width / 2.0, width }
  if not @keeps_out(at, place => place.crowds(at)) { @add(at, name, :middle, :repair) }
}

inline fn Labels.add_group(
  edit self,
  weld: Assessment,
  index: Size,
  rough: RoughScale,
  paint: Paint,
) {
  box = weld.groups.boxes[index]
  near = place_below(rough.x_of(box.start), rough.y_of(box.bottom), index)
  last = @in_the_way[near.row()]
  is_accepted = paint is :group
  if is_accepted and last.crowds(near, rough_error) { return }
  if near.y >= second_line and last.overlaps(near, rough_error) { return }

  exact = box.unpacked()
  at = place_below(x_of(exact.arc.start, weld.pipe), y_of(exact.bottom, weld.pipe), index)
  if is_accepted and @keeps_out(at, place => place.crowds(at)) { return }
  if not @keeps_out(at, place => place.overlaps(at)) {
    @add(at, group_name(index), :start, paint)
  } else if at.y < second_line {
    @moved.push((index, Place { ..at, y: second_line }))
  }
}

// This comes after the other names of their kind, so that none of those loses its own place.
fn Labels.add_moved(edit self, paint: Paint) {
  for (index, at) in replace(edit @moved, []) {
    if not @keeps_out(at, place => place.overlaps(at)) {
      @add(at, group_name(index), :start, paint)
    }
  }
}

// Repairs get the first choice of places, and then the rejected groups.
pub fn draw(weld: Assessment) -> List<Html> {
  var labels = Labels {}
  for index, stretch in weld.stretches {
    for piece in stretch.arc.unrolled(weld.pipe.circumference) {
      middle = (x_of(piece.start, weld.pipe) + x_of(piece.start + piece.length, weld.pipe)) / 2.0
      labels.add_repair(middle, stretch_name(index))
    }
  }

  rough = RoughScale(weld.pipe)
  for index in weld.rejected { labels.add_group(weld, index, rough, :rejected_group) }
  labels.add_moved(:rejected_group)
  for index, is_rejected in weld.is_rejected {
    if not is_rejected { labels.add_group(weld, index, rough, :group) }
  }

  labels.add_moved(:group)
  labels.drawn
}
