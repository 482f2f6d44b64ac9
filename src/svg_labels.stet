// The names in the picture. One that would overlap an earlier one is left out, and its shape's tip
// still gives it.
import markup
import ./assessment { Assessment, group_name, stretch_name }
import ./figures
import ./svg_canvas { Anchor, Paint, RoughScale, rough_error, text, wall_top, x_of, y_of }

data Place { x: F64, y: F64 }

const max_pixel_rows = 512

// How far a group's name is below it.
const drop = 15.0

// For each row of pixels, `in_the_way` has the place that last kept a name out. It's nearly always
// in the way of the next one too, which saves a search.
type Labels {
  places: List<Place> = [],
  in_the_way: [Place; max_pixel_rows] = [Place { x: 0.0, y: -100.0 }; max_pixel_rows],
  drawn: List<Html> = [],
}

// `margin` is how far inside its room the name has to be.
inline fn Place.crowds(self, name: Place, characters: Int, margin: F64 = 0.0) -> Bool {
  ((@x - name.x).abs() < 9.0 * F64(characters) - margin) & ((@y - name.y).abs() < 14.0 - margin)
}

inline fn Place.row(self) -> Int {
  @y.to_int(0, max_pixel_rows - 1) else panic("a name is inside the picture")
}

fn Labels.add(edit self, at: Place, name: Str, anchor: Anchor, paint: Paint) {
  if @places.find_last_where(place => place.crowds(at, name.size)) is some(found) {
    @in_the_way[at.row()] = @places[found]
    return
  }

  @places.push(at)
  @drawn.push(text(at.x, at.y, name, anchor, paint.outline))
}

inline fn Labels.add_group(
  edit self,
  weld: Assessment,
  index: Size,
  rough: RoughScale,
  paint: Paint,
) {
  box = weld.groups.boxes[index]
  near = Place { x: rough.x_of(box.start), y: rough.y_of(box.bottom) + drop }
  if @in_the_way[near.row()].crowds(near, 1 + figures.digit_count(index + 1), rough_error) {
    return
  }

  exact = box.unpacked()
  at = Place { x: x_of(exact.arc.start, weld.pipe), y: y_of(exact.bottom, weld.pipe) + drop }
  @add(at, group_name(index), :start, paint)
}

// Repairs get the first choice of places, and then the rejected groups.
pub fn draw(weld: Assessment) -> List<Html> {
  var labels = Labels {}
  for index, stretch in weld.stretches {
    for piece in stretch.arc.unrolled(weld.pipe.circumference) {
      middle = (x_of(piece.start, weld.pipe) + x_of(piece.start + piece.length, weld.pipe)) / 2.0
      labels.add(Place { x: middle, y: wall_top + 16.0 }, stretch_name(index), :middle, :repair)
    }
  }

  rough = RoughScale(weld.pipe)
  for index in weld.rejected { labels.add_group(weld, index, rough, :rejected_group) }
  for index, is_rejected in weld.is_rejected {
    if not is_rejected { labels.add_group(weld, index, rough, :group) }
  }

  labels.drawn
}
