// The picture's rectangles for repairs, groups and indications. There can be a million of them, so
// they're written as bytes, and any text that isn't plain is escaped by way of Html.
import markup
import ./assessment { Assessment, group_name, repair_name }
import ./figures { Word }
import ./flaw { Flaw, Packed, Pipe }
import ./ids { Id, Ids }
import ./report
import ./svg_canvas { Paint, RoughScale, least_pixels, pixels, rough_error, x_of, y_of }
import ./units { shown }

inline fn needs_no_escape(byte: u8) -> Bool {
  (byte >= ' ')
    & (byte <= '~')
    & (byte != '<')
    & (byte != '>')
    & (byte != '&')
    & (byte != '"')
    & (byte != '\'')
}

fn escaped(words: Str) -> Text {
  html: Html = "{words}"
  html.xml()
}

// What comes between a rectangle's height and its tip.
fn style_of(paint: Paint) -> Text {
  "\"\n  fill=\"{paint.color}\" fill-opacity=\"{paint.opacity}\" stroke=\"{paint.outline}\"><title>"
}

const styles: List<Text> = Paint.all.map(paint => style_of(paint))

// A rectangle's place in the picture.
data Area { x: Word, y: Word, width: Word, height: Word }

// There are two if the box crosses the datum.
fn exact_areas(box: Flaw, pipe: Pipe) -> List<Area> {
  y = y_of(box.top, pipe)
  height = max(y_of(box.bottom, pipe) - y, least_pixels)
  box.arc.unrolled(pipe.circumference).map(piece => {
    x = x_of(piece.start, pipe)
    width = max(x_of(piece.start + piece.length, pipe) - x, least_pixels)
    Area {
      x: Word.of(pixels(x)),
      y: Word.of(pixels(y)),
      width: Word.of(pixels(width)),
      height: Word.of(pixels(height)),
    }
  })
}

inline fn rounded(rough: F64) -> Word? { figures.one_decimal(rough, rough_error) }

// The same without dividing. It's none if there are two, or if the errors might change the
// rounding.
inline fn quick_area(box: Packed, pipe: Pipe, rough: RoughScale) -> Area? {
  if box.unpacked().arc.crosses_datum(pipe.circumference) { return none }
  Area {
    x: try rounded(rough.x_of(box.start)),
    y: try rounded(rough.y_of(box.top)),
    width: try rounded(max(rough.across * F64(box.length), least_pixels)),
    height: try rounded(max(rough.down * F64(box.bottom - box.top), least_pixels)),
  }
}

// The tip shows when the pointer is over the rectangle.
inline fn Area.add_to(self, edit out: List<u8>, style: [u8], add_tip: fn(edit List<u8>)) {
  out.extend(`<rect x="`)
  @x.add_to(edit out)
  out.extend(`" y="`)
  @y.add_to(edit out)
  out.extend(`" width="`)
  @width.add_to(edit out)
  out.extend(`" height="`)
  @height.add_to(edit out)
  out.extend(style)
  add_tip(edit out)
  out.extend("</title></rect>\n")
}

fn add_box(edit out: List<u8>, box: Flaw, pipe: Pipe, paint: Paint, tip: Str) {
  for area in exact_areas(box, pipe) {
    area.add_to(edit out, styles[Int(paint)], (edit rest) => rest.extend(tip))
  }
}

pub fn add_repairs(edit out: List<u8>, weld: Assessment) {
  for index, cut in weld.cuts {
    span = "{shown(cut.arc.start)} to {shown(cut.arc.end(weld.pipe.circumference))}"
    area = Flaw { arc: cut.arc, top: 0, bottom: cut.depth }
    var tip = "{repair_name(index)}: {span}, {shown(cut.depth)} deep"
    if report.wall_warning(weld, index) is some(warning) { tip.add(". {warning}") }
    add_box(edit out, area, weld.pipe, :repair, tip)
  }
}

fn outcome_of(weld: Assessment, number: Size) -> Text {
  var reasons = List<Text>()
  report.explain(weld, number, reason => reasons.push(reason))
  escaped(reasons.join("; "))
}

inline fn add_id(edit out: List<u8>, ids: Ids, id: Id) {
  if not ids.add_if_plain(id, edit out, needs_no_escape) { out.extend(escaped(ids.text(id))) }
}

inline fn add_name(edit out: List<u8>, number: Size) {
  out.push('G')
  out.extend_number(number + 1, 10)
  out.extend(": ")
}

// Adds a group's members from `from` up to `to`, and its box if they begin with its first.
inline fn add_group(
  edit out: List<u8>,
  weld: Assessment,
  number: Size,
  from: Size,
  to: Size,
  rough: RoughScale,
  outer: Paint,
  inner: Paint,
  outcome: Str,
) {
  box = weld.groups.boxes[number]
  around = quick_area(box, weld.pipe, rough)
  start = weld.groups.start_of(number)
  if start >= from {
    if around is some(area) {
      area.add_to(edit out, styles[Int(outer)], (edit tip) => {
        add_name(edit tip, number)
        tip.extend(outcome)
      })
    } else {
      add_box(edit out, box.unpacked(), weld.pipe, outer, "{group_name(number)}: {outcome}")
    }
  }

  for at in max(start, from)..min(weld.groups.ends[number], to) {
    if at + 8 < to {
      weld.ids.prefetch(weld.measured[weld.groups.members[at + 8]].id)
    }

    member = weld.measured[weld.groups.members[at]]
    own = if member.flaw == box { around } else { quick_area(member.flaw, weld.pipe, rough) }
    if own is some(area) {
      area.add_to(edit out, styles[Int(inner)], (edit tip) => {
        add_id(edit tip, weld.ids, member.id)
        tip.extend(", in ")
        add_name(edit tip, number)
        tip.extend(outcome)
      })
    } else {
      tip = "{escaped(weld.ids.text(member.id))}, in {group_name(number)}: {outcome}"
      add_box(edit out, member.flaw.unpacked(), weld.pipe, inner, tip)
    }
  }
}

// Adds the accepted groups' members from `from` up to `to`, and the boxes around them.
pub simd fn add_accepted(edit out: List<u8>, weld: Assessment, from: Size, to: Size) {
  rough = RoughScale(weld.pipe)
  for number in weld.groups.number_at(from)..=weld.groups.number_at(to - 1) {
    if weld.is_rejected[number] { continue }
    add_group(edit out, weld, number, from, to, rough, :group, :indication, "within the limits")
  }
}

pub simd fn add_rejected(edit out: List<u8>, weld: Assessment, from: Size, to: Size) {
  rough = RoughScale(weld.pipe)
  for number in weld.groups.number_at(from)..=weld.groups.number_at(to - 1) {
    if not weld.is_rejected[number] { continue }
    add_group(
      edit out,
      weld,
      number,
      from,
      to,
      rough,
      :rejected_group,
      :rejected_member,
      outcome_of(weld, number),
    )
  }
}
