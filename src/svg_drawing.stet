// Draws the unrolled weld as an SVG picture.
import markup
import ./assessment { Assessment }
import ./flaw { Pipe }
import ./pages { Paged }
import ./report
import ./svg_boxes
import ./svg_canvas {
  Paint, ink, picture_width, pixels, rectangle, text, wall_bottom, wall_height, wall_left, wall_top,
  wall_width, x_of, y_of,
}
import ./svg_labels
import ./units { Extent, Mm, shown }

// Round numbers from 0 up to `whole`, no more than `most` steps of them.
fn ticks(whole: Extent, most: Int) -> List<Mm> {
  var decade = 1
  loop {
    for step in [decade, 2 * decade, 5 * decade] {
      steps = whole.units / step
      if steps <= most { return List.filled_by(steps + 1, i => Mm.units(i * step)) }
    }

    decade *= 10
  }
}

fn grid(pipe: Pipe) -> List<Html> {
  var drawn = List<Html>()
  for position in ticks(pipe.circumference, 12) {
    x = x_of(position, pipe)
    drawn.push("<path stroke='#d5dade' d='M{pixels(x)} {wall_top}v{wall_height}'/>")
    drawn.push(text(x, wall_top - 8.0, shown(position), :middle))
  }

  for depth in ticks(pipe.wall, 5) {
    y = y_of(depth, pipe)
    drawn.push("<path stroke='#d5dade' d='M{wall_left} {pixels(y)}h{wall_width}'/>")
    drawn.push(text(wall_left - 8.0, y + 4.0, shown(depth), :end))
  }

  drawn
}

fn key(x: F64, paint: Paint, meaning: Str) -> Html {
  y = wall_bottom + 36.0
  "{rectangle(x, y, 24.0, 12.0, paint, meaning)}{text(x + 32.0, y + 11.0, meaning)}"
}

fn opening(weld: Assessment) -> Html {
  notice: Html = if weld.lacks_heights { text(wall_left, 74.0, report.no_heights) } else { "" }
  """
    <svg xmlns="http://www.w3.org/2000/svg" viewBox="0 0 {picture_width} 410" font-family="sans-serif" font-size="13">
    <rect width="{picture_width}" height="410" fill="white"/>
    <g font-size="20" font-weight="bold">{text(wall_left, 34.0, report.headline(weld))}</g>
    {text(wall_left, 56.0, report.summary(weld))}{notice}
    <rect x="{wall_left}" y="{wall_top}" width="{wall_width}" height="{wall_height}" fill="#f1f3f5" stroke="{ink}"/>
    {text(12.0, wall_top + 4.0, "outer")}{text(12.0, wall_bottom + 4.0, "inner")}
    {grid(weld.pipe)}
    """
}

fn ending(weld: Assessment) -> Html {
  """
    {svg_labels.draw(weld)}
    {key(wall_left, :indication, "Indication")}
    {key(wall_left + 140.0, :group, "Group within the limits")}
    {key(wall_left + 360.0, :rejected_group, "Rejected group")}
    {key(wall_left + 530.0, :repair, "Stretch to repair")}
    </svg>

    """
}

// `page_size` counts indications.
pub type Picture { weld: read Assessment, page_size: Size where it > 0 }

pub fn Picture.new(weld: Assessment, page_size: Size = 512) -> Picture {
  require page_size > 0

  Picture { weld, page_size }
}

// The indications are gone through twice, so that rejected groups are painted over the others.
fn Picture.pages_per_pass(self) -> Size { @weld.measured.size.ceil_div(@page_size) }

pub Picture is Paged {
  fn page_count(self) -> Size { 2 * @pages_per_pass() + 2 }

  fn fill(self, page: Size, edit out: List<u8>) {
    if page == 0 {
      out.extend(opening(@weld).xml())
      svg_boxes.add_repairs(edit out, @weld)
    } else if page == @page_count() - 1 {
      out.extend(ending(@weld).xml())
    } else {
      from = (page - 1) % @pages_per_pass() * @page_size
      to = min(from + @page_size, @weld.measured.size)
      if page <= @pages_per_pass() {
        svg_boxes.add_accepted(edit out, @weld, from, to)
      } else {
        svg_boxes.add_rejected(edit out, @weld, from, to)
      }
    }
  }
}
