// The names in the picture. One that would overlap an earlier one is left out, and its shape's tip
// still gives it.
import markup
import ./assessment { Assessment, group_name, stretch_name }
import ./figures
import ./svg_canvas { Paint, text, wall_top, x_of, y_of }

data Place { x: F64, y: F64 }

const max_pixel_rows = 512

// For each row of pixels, `in_the_way` has the place that last kept a name out. It is nearly always
// in the way of the next one too, which saves a search.
type Labels {
  places: List<Place> = [],
  in_the_way: [Place; max_pixel_rows] = [Place { x: 0.0, y: -100.0 }; max_pixel_rows],
}

inline fn Place.crowds(self, name: Place, room: F64) -> Bool {
  ((@x - name.x).abs() < room) & ((@y - name.y).abs() < 14.0)
}

// Takes the place for a name of a letter and `index + 1`, if there's room.
inline fn Labels.take_room(edit self, name: Place, index: Size) -> Bool {
  room = 9.0 * F64(1 + figures.digit_count(index + 1))
  row = name.y.to_int(0, max_pixel_rows - 1) else panic("a name is inside the picture")
  if @in_the_way[row].crowds(name, room) { return false }
  if @places.find_last_where(place => place.crowds(name, room)) is some(at) {
    @in_the_way[row] = @places[at]
    return false
  }

  @places.push(name)
  true
}

inline fn Labels.add_group(
  edit self,
  edit drawn: List<Html>,
  weld: Assessment,
  index: Size,
  paint: Paint,
) {
  box = weld.groups.flaw(index)
  name = Place { x: x_of(box.arc.start, weld.pipe), y: y_of(box.bottom, weld.pipe) + 15.0 }
  if @take_room(name, index) {
    drawn.push(text(name.x, name.y, group_name(index), :start, paint.outline))
  }
}

// Repairs get the first choice of places, and then the rejected groups.
pub fn draw(weld: Assessment) -> List<Html> {
  var labels = Labels {}, drawn = List<Html>()
  for index, stretch in weld.stretches {
    for piece in stretch.arc.unrolled(weld.pipe.circumference) {
      middle = (x_of(piece.start, weld.pipe) + x_of(piece.start + piece.length, weld.pipe)) / 2.0
      name = Place { x: middle, y: wall_top + 16.0 }
      if labels.take_room(name, index) {
        drawn.push(text(name.x, name.y, stretch_name(index), :middle, Paint.repair.outline))
      }
    }
  }

  for index in weld.rejected { labels.add_group(edit drawn, weld, index, :rejected_group) }
  for index, is_rejected in weld.is_rejected {
    if not is_rejected { labels.add_group(edit drawn, weld, index, :group) }
  }

  drawn
}
