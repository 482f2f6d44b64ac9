// Draws the unrolled weld as an SVG picture. Each direction has its own scale, since a wall is
// about a hundredth of the circumference.
import markup
import ./assessment { Assessment, group_name, stretch_name }
import ./flaw { Flaw, Pipe }
import ./report
import ./units { Distance, Extent, Mm, shown }

// The wall's place in the picture, in pixels.
const wall_left = 80.0
const wall_top = 100.0
const wall_width = 1080.0
const wall_height = 240.0
const wall_bottom = wall_top + wall_height

// Anything smaller is drawn this large, so that it can be seen.
const least_pixels = 1.5

const ink = "#343a40"

table Paint       | color: Str | opacity: F64 | outline: Str {
  indication      | "#1c6fb8"  | 1.0          | "none"
  group           | "#1c6fb8"  | 0.15         | "#1c6fb8"
  rejected_member | "#c92a2a"  | 1.0          | "none"
  rejected_group  | "#c92a2a"  | 0.15         | "#c92a2a"
  repair          | "#ffd43b"  | 0.35         | "#9c6500"
}

type Anchor = start | middle | end

fn x_of(position: Mm, pipe: Pipe) -> F64 {
  wall_left + wall_width * F64(position) / F64(pipe.circumference)
}

fn y_of(depth: Mm, pipe: Pipe) -> F64 { wall_top + wall_height * F64(depth) / F64(pipe.wall) }

fn pixels(value: F64) -> Text { value.to_fixed(1) }

// `tip` shows when the pointer is over the rectangle.
fn rectangle(x: F64, y: F64, width: F64, height: F64, paint: Paint, tip: Str) -> Html {
  """
    <rect x="{pixels(x)}" y="{pixels(y)}" width="{pixels(width)}" height="{pixels(height)}"
      fill="{paint.color}" fill-opacity="{paint.opacity}" stroke="{paint.outline}"><title>{tip}</title></rect>

    """
}

fn text(x: F64, y: F64, words: Str, anchor: Anchor = :start, color: Str = ink) -> Html {
  "<text x='{pixels(x)}' y='{pixels(y)}' text-anchor='{anchor.name}' fill='{color}'>{words}</text>\n"
}

// One rectangle, or two if the area crosses the datum.
fn boxes(area: Flaw, pipe: Pipe, paint: Paint, tip: Str) -> List<Html> {
  y = y_of(area.top, pipe)
  height = max(y_of(area.bottom, pipe) - y, least_pixels)
  area.arc.unrolled(pipe.circumference).map(piece => {
    x = x_of(piece.start, pipe)
    width = max(x_of(piece.start + piece.length, pipe) - x, least_pixels)
    rectangle(x, y, width, height, paint, tip)
  })
}

// Round numbers from 0 up to `whole`, no more than `most` steps of them.
fn ticks(whole: Extent, most: Int) -> List<Mm> {
  var decade = 1
  loop {
    for step in [decade, 2 * decade, 5 * decade] {
      steps = whole.units / step
      if steps <= most { return List.filled_by(steps + 1, i => Mm.units(i * step)) }
    }

    decade *= 10
  }
}

fn grid(pipe: Pipe) -> List<Html> {
  var drawn = List<Html>()
  for position in ticks(pipe.circumference, 12) {
    x = x_of(position, pipe)
    drawn.push("<path stroke='#d5dade' d='M{pixels(x)} {wall_top}v{wall_height}'/>")
    drawn.push(text(x, wall_top - 8.0, shown(position), :middle))
  }

  for depth in ticks(pipe.wall, 5) {
    y = y_of(depth, pipe)
    drawn.push("<path stroke='#d5dade' d='M{wall_left} {pixels(y)}h{wall_width}'/>")
    drawn.push(text(wall_left - 8.0, y + 4.0, shown(depth), :end))
  }

  drawn
}

// Names that would overlap an earlier one are left out. Their shapes' tips still give them.
type Labels { places: List<(F64, F64)> = [], drawn: List<Html> = [] }

fn Labels.add(edit self, x: F64, y: F64, name: Str, anchor: Anchor, paint: Paint) {
  room = 9.0 * F64(name.size)
  if @places.any(place => (place.0 - x).abs() < room and (place.1 - y).abs() < 14.0) { return }
  @places.push((x, y))
  @drawn.push(text(x, y, name, anchor, paint.outline))
}

fn repairs(weld: Assessment, edit labels: Labels) -> List<Html> {
  var drawn = List<Html>()
  for index, stretch in weld.stretches {
    name = stretch_name(index)
    span = "{shown(stretch.arc.start)} to {shown(stretch.arc.end(weld.pipe.circumference))}"
    cut = Flaw { arc: stretch.arc, top: 0, bottom: stretch.depth }
    drawn.append(boxes(cut, weld.pipe, :repair, "{name}: {span}, {shown(stretch.depth)} deep"))
    for piece in stretch.arc.unrolled(weld.pipe.circumference) {
      middle = (x_of(piece.start, weld.pipe) + x_of(piece.start + piece.length, weld.pipe)) / 2.0
      labels.add(middle, wall_top + 16.0, name, :middle, :repair)
    }
  }

  drawn
}

fn group(index: Size, weld: Assessment, edit labels: Labels) -> List<Html> {
  (box, pipe, is_rejected) = (weld.groups.flaw(index), weld.pipe, weld.is_rejected[index])
  outer: Paint = if is_rejected { :rejected_group } else { :group }
  inner: Paint = if is_rejected { :rejected_member } else { :indication }
  reasons = weld.reasons(index).map(reason => report.explanation(reason, box.arc.length))
  outcome = if is_rejected { reasons.join("; ") } else { "within the limits" }

  var drawn = boxes(box, pipe, outer, "{group_name(index)}: {outcome}")
  for at in weld.groups.members_of(index) {
    member = weld.measured[at]
    tip = "{weld.ids.text(member.id)}, in {group_name(index)}: {outcome}"
    drawn.append(boxes(member.flaw.unpacked(), pipe, inner, tip))
  }

  below = y_of(box.bottom, pipe) + 15.0
  labels.add(x_of(box.arc.start, pipe), below, group_name(index), :start, outer)
  drawn
}

fn key(x: F64, paint: Paint, meaning: Str) -> Html {
  y = wall_bottom + 36.0
  "{rectangle(x, y, 24.0, 12.0, paint, meaning)}{text(x + 32.0, y + 11.0, meaning)}"
}

pub fn draw(weld: Assessment) -> Text {
  var labels = Labels {}
  var shapes = repairs(weld, edit labels)

  // Rejected groups get the first choice of labels, and are painted over the others.
  var rejected = List<Html>()
  for index in weld.rejected { rejected.append(group(index, weld, edit labels)) }
  for index, is_rejected in weld.is_rejected {
    if not is_rejected { shapes.append(group(index, weld, edit labels)) }
  }

  picture: Html = """
    <svg xmlns="http://www.w3.org/2000/svg" viewBox="0 0 1200 410" font-family="sans-serif" font-size="13">
    <rect width="1200" height="410" fill="white"/>
    <g font-size="20" font-weight="bold">{text(wall_left, 34.0, report.headline(weld))}</g>
    {text(wall_left, 56.0, report.summary(weld))}
    <rect x="{wall_left}" y="{wall_top}" width="{wall_width}" height="{wall_height}" fill="#f1f3f5" stroke="{ink}"/>
    {text(12.0, wall_top + 4.0, "outer")}{text(12.0, wall_bottom + 4.0, "inner")}
    {grid(weld.pipe)}{shapes}{rejected}{labels.drawn}
    {key(wall_left, :indication, "Indication")}
    {key(wall_left + 140.0, :group, "Group within the limits")}
    {key(wall_left + 360.0, :rejected_group, "Rejected group")}
    {key(wall_left + 530.0, :repair, "Stretch to repair")}
    </svg>

    """

  picture.xml()
}
