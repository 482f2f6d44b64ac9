import sim
import ./assessment { group_name, repair_name }
import ./flaw { Flaw }
import ./samples { PipeSize, any_assessment, assessed_alone, flaw_at, shallow_crowd }
import ./svg_canvas { Anchor, least_pixels }

// The plain version makes every shape as Html, and the whole picture at once.

// One rectangle, or two if the area crosses the datum.
fn boxes(area: Flaw, pipe: Pipe, paint: Paint, tip: Str) -> List<Html> {
  y = y_of(area.top, pipe)
  height = max(y_of(area.bottom, pipe) - y, least_pixels)
  area.arc.unrolled(pipe.circumference).map(piece => {
    x = x_of(piece.start, pipe)
    width = max(x_of(piece.start + piece.length, pipe) - x, least_pixels)
    rectangle(x, y, width, height, paint, tip)
  })
}

// A name is 9 pixels wide for each character, and 14 high.
data Label { x: F64, y: F64, name: Text, anchor: Anchor, paint: Paint }

fn Label.width(self) -> F64 { 9.0 * F64(@name.size) }

fn Label.left(self) -> F64 {
  if @anchor is :middle { @x - @width() / 2.0 } else { @x }
}

type Labels { placed: List<Label> = [], lowered: List<Label> = [] }

fn Labels.add(edit self, label: Label) {
  level = @placed.filter(other => (other.y - label.y).abs() < 14.0)
  is_crowded = level.any(other => (other.x - label.x).abs() < label.width())
  if is_crowded and label.paint != :rejected_group { return }
  if @is_clear(label) {
    @placed.push(label)
  } else if label.y < 130.0 {
    @lowered.push(Label { ..label, y: 130.0 })
  }
}

fn Labels.is_clear(self, label: Label) -> Bool {
  @placed.all(
    other => (other.y - label.y).abs() >= 14.0
      or other.left() + other.width() <= label.left()
      or label.left() + label.width() <= other.left()
  )
}

fn Labels.add_lowered(edit self) {
  for label in replace(edit @lowered, []) {
    if @is_clear(label) { @placed.push(label) }
  }
}

fn repairs(weld: Assessment, edit labels: Labels) -> List<Html> {
  var drawn = List<Html>()
  for index, cut in weld.cuts {
    name = repair_name(index)
    span = "{shown(cut.arc.start)} to {shown(cut.arc.end(weld.pipe.circumference))}"
    area = Flaw { arc: cut.arc, top: 0, bottom: cut.depth }
    left = weld.pipe.wall - cut.depth
    warning: Text = if left < weld.min_wall {
      ". {name} leaves {shown(left)} of wall, but min_wall is {shown(weld.min_wall)}."
    } else {
      ""
    }

    tip = "{name}: {span}, {shown(cut.depth)} deep{warning}"
    drawn.append(boxes(area, weld.pipe, :repair, tip))
    for piece in cut.arc.unrolled(weld.pipe.circumference) {
      middle = (x_of(piece.start, weld.pipe) + x_of(piece.start + piece.length, weld.pipe)) / 2.0
      labels.add(Label { x: middle, y: wall_top + 16.0, name, anchor: :middle, paint: :repair })
    }
  }

  drawn
}

fn group(index: Size, weld: Assessment, edit labels: Labels) -> List<Html> {
  (box, pipe, is_rejected) = (weld.groups.flaw(index), weld.pipe, weld.is_rejected[index])
  outer: Paint = if is_rejected { :rejected_group } else { :group }
  inner: Paint = if is_rejected { :rejected_member } else { :indication }
  var reasons = weld.reasons(index).map(reason => report.explanation(reason, box.arc.length))
  for at, tally in weld.tallies {
    (flawed, within) = (Mm.units(tally.worst[index]), Mm.units(tally.cap.window.within))
    if flawed <= tally.cap.limit { continue }
    reasons.push(
      "{shown(flawed)} flawed in {shown(within)}, but T{at + 1} allows {shown(tally.cap.limit)}"
    )
  }

  outcome = if is_rejected { reasons.join("; ") } else { "within the limits" }

  var drawn = boxes(box, pipe, outer, "{group_name(index)}: {outcome}")
  for at in weld.groups.members_of(index) {
    member = weld.measured[at]
    tip = "{weld.ids.text(member.id)}, in {group_name(index)}: {outcome}"
    drawn.append(boxes(member.flaw.unpacked(), pipe, inner, tip))
  }

  name = group_name(index)
  x = min(x_of(box.arc.start, pipe), 1200.0 - 9.0 * F64(name.size))
  labels.add(Label { x, y: y_of(box.bottom, pipe) + 15.0, name, anchor: :start, paint: outer })
  drawn
}

fn plain_draw(weld: Assessment) -> Text {
  var labels = Labels {}
  var shapes = repairs(weld, edit labels)

  // Rejected groups get the first choice of labels, and are painted over the others.
  var rejected = List<Html>()
  for index in weld.rejected { rejected.append(group(index, weld, edit labels)) }
  labels.add_lowered()
  for index, is_rejected in weld.is_rejected {
    if not is_rejected { shapes.append(group(index, weld, edit labels)) }
  }

  labels.add_lowered()
  names =
    labels.placed.map(each => text(each.x, each.y, each.name, each.anchor, each.paint.outline))

  var summary: List<Html> = [text(wall_left, 56.0, report.summary(weld))]
  if weld.lacks_heights { summary.push(text(wall_left, 74.0, report.no_heights)) }

  picture: Html = """
    <svg xmlns="http://www.w3.org/2000/svg" viewBox="0 0 1200 410" font-family="sans-serif" font-size="13">
    <rect width="1200" height="410" fill="white"/>
    <g font-size="20" font-weight="bold">{text(wall_left, 34.0, report.headline(weld))}</g>
    {summary}
    <rect x="{wall_left}" y="{wall_top}" width="{wall_width}" height="{wall_height}" fill="#f1f3f5" stroke="{ink}"/>
    {text(12.0, wall_top + 4.0, "outer")}{text(12.0, wall_bottom + 4.0, "inner")}
    {grid(weld.pipe)}{shapes}{rejected}{names}
    {key(wall_left, :indication, "Indication")}
    {key(wall_left + 140.0, :group, "Group within the limits")}
    {key(wall_left + 360.0, :rejected_group, "Rejected group")}
    {key(wall_left + 530.0, :repair, "Stretch to repair")}
    </svg>

    """

  picture.xml()
}

fn draw(weld: Assessment, page_size: Size = 512) -> Text { pages.text_of(Picture(weld, page_size)) }

type Count = Int where 0 <= it <= 60

test "the picture is the plain version's" (seed: u64, count: Count, size: PipeSize) {
  weld = any_assessment(seed, count, size)
  expect draw(weld, sim.one_of([1, 3, 512])) == plain_draw(weld)
}

test "the picture is the plain version's where shallow flaws crowd" (seed: u64, count: Count) {
  weld = shallow_crowd(seed, count)
  expect draw(weld) == plain_draw(weld)
}

test "a box across the datum is drawn to scale at both edges" {
  picture = draw(assessed_alone([flaw_at(900, 150, 5, 10)], tallest: 5))
  drawn = picture.split_text("<rect").filter(shape => shape.contains("<title>G1:"))
  expect drawn.size == 2
  expect drawn[0].contains(`x="1052.0" y="160.0" width="108.0" height="60.0"`)
  expect drawn[1].contains(`x="80.0" y="160.0" width="54.0" height="60.0"`)
}

test "ticks are round numbers on any pipe" {
  expect ticks(19.1, 5) == [0, 5, 10, 15]
  expect ticks(0.001, 5) == [0, 0.001]
  expect ticks(1_000_000, 5).size == 6
}

test "an id can't add markup" {
  picture = draw(assessed_alone([flaw_at(0, 1)], tallest: 3, id: "<script>&\u{1}"))
  expect picture.contains("<title>&lt;script&gt;&amp;\u{fffd}0, in G1")
}

test "a size that's half way between two tenths of a pixel is rounded as in the plain version" {
  // On this pipe, 1.25 mm is 1.35 pixels across.
  flaws =
    List.filled_by(40, i => flaw_at(Mm.units(i * 22_500 + 1250), Mm.units(3750 + i % 3 * 2500)))
  weld = assessed_alone(flaws, tallest: each(Mm(1), Mm(3)))
  expect draw(weld) == plain_draw(weld)
}
