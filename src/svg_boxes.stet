// The picture's rectangles for repairs, groups and indications. There can be a million of them, so
// they're written as bytes, and any text that isn't plain is escaped by way of Html.
import markup
import ./assessment { Assessment, stretch_name }
import ./figures { Word, one_decimal }
import ./flaw { Flaw, Pipe }
import ./ids { Id, Ids }
import ./report
import ./svg_canvas { Paint, least_pixels, x_of, y_of }
import ./units { Mm, shown }

const needs_no_escape = ascii_set_where(byte => byte is ' '..='~' and not `<>&"'`.has(byte))

fn escaped(words: Str) -> Text {
  html: Html = "{words}"
  html.xml()
}

// What comes between a rectangle's height and its tip.
fn style(paint: Paint) -> Text {
  "\"\n  fill=\"{paint.color}\" fill-opacity=\"{paint.opacity}\" stroke=\"{paint.outline}\"><title>"
}

const styles: List<Text> = Paint.all.map(paint => style(paint))

// A rectangle's place in the picture. `wrapped_width` is that of its second piece, if it crosses
// the datum.
data Area { x: Word, y: Word, width: Word, height: Word, wrapped_width: Word? }

inline fn width_of(from: Mm, to: Mm, pipe: Pipe) -> Word {
  one_decimal(max(x_of(to, pipe) - x_of(from, pipe), least_pixels))
}

inline fn area_of(box: Flaw, pipe: Pipe) -> Area {
  end = box.arc.start + box.arc.length
  y = y_of(box.top, pipe)
  Area {
    x: one_decimal(x_of(box.arc.start, pipe)),
    y: one_decimal(y),
    width: width_of(box.arc.start, min(end, pipe.circumference), pipe),
    height: one_decimal(max(y_of(box.bottom, pipe) - y, least_pixels)),
    wrapped_width: if end > pipe.circumference {
      width_of(0, end - pipe.circumference, pipe)
    } else {
      none
    },
  }
}

// Adds a rectangle for each piece. The tip shows when the pointer is over it.
inline fn Area.add_to(self, edit out: List<u8>, paint: Paint, add_tip: fn(edit List<u8>)) {
  var x = @x, width = @width, rest = @wrapped_width
  loop {
    out.extend(`<rect x="`)
    x.add_to(edit out)
    out.extend(`" y="`)
    @y.add_to(edit out)
    out.extend(`" width="`)
    width.add_to(edit out)
    out.extend(`" height="`)
    @height.add_to(edit out)
    out.extend(styles[Int(paint)])
    add_tip(edit out)
    out.extend("</title></rect>\n")

    width = rest.take() else return
    x = one_decimal(svg_canvas.wall_left)
  }
}

pub fn add_repairs(edit out: List<u8>, weld: Assessment) {
  for index, stretch in weld.stretches {
    span = "{shown(stretch.arc.start)} to {shown(stretch.arc.end(weld.pipe.circumference))}"
    cut = Flaw { arc: stretch.arc, top: 0, bottom: stretch.depth }
    area_of(cut, weld.pipe).add_to(edit out, :repair, (edit tip) => {
      tip.extend("{stretch_name(index)}: {span}, {shown(stretch.depth)} deep")
    })
  }
}

fn outcome_of(weld: Assessment, number: Size) -> Text {
  length = weld.groups.flaw(number).arc.length
  escaped(weld.reasons(number).map(reason => report.explanation(reason, length)).join("; "))
}

inline fn add_id(edit out: List<u8>, ids: Ids, id: Id) {
  if not ids.add_if_made_of(id, needs_no_escape, edit out) { out.extend(escaped(ids.text(id))) }
}

inline fn add_name(edit out: List<u8>, number: Size, outcome: Str) {
  out.push('G')
  out.extend_number(number + 1, 10)
  out.extend(": ")
  out.extend(outcome)
}

// Adds the groups' members from `from` up to `to`, each group's box before its first. It leaves out
// either the rejected groups or the others.
pub simd fn add_members(
  edit out: List<u8>,
  weld: Assessment,
  from: Size,
  to: Size,
  is_rejected: Bool,
) {
  outer: Paint = if is_rejected { :rejected_group } else { :group }
  inner: Paint = if is_rejected { :rejected_member } else { :indication }
  var outcome = "within the limits"
  for number in weld.groups.number_at(from)..=weld.groups.number_at(to - 1) {
    if weld.is_rejected[number] != is_rejected { continue }
    if is_rejected { outcome = outcome_of(weld, number) }

    box = weld.groups.boxes[number]
    around = area_of(box.unpacked(), weld.pipe)
    start = weld.groups.start_of(number)
    if start >= from {
      around.add_to(edit out, outer, (edit tip) => add_name(edit tip, number, outcome))
    }

    for at in max(start, from)..min(weld.groups.ends[number], to) {
      if at + 8 < to {
        weld.ids.prefetch(weld.measured[weld.groups.members[at + 8]].id)
      }

      member = weld.measured[weld.groups.members[at]]
      area = if member.flaw == box { around } else { area_of(member.flaw.unpacked(), weld.pipe) }
      area.add_to(edit out, inner, (edit tip) => {
        add_id(edit tip, weld.ids, member.id)
        tip.extend(", in ")
        add_name(edit tip, number, outcome)
      })
    }
  }
}
