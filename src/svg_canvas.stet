// Where things go in the picture, and the shapes that it's made of. Each direction has its own
// scale, since a wall is about a hundredth of the circumference.
import markup
import ./flaw { Microns, Pipe }
import ./units { Mm }

pub const picture_width = 1200.0

// The wall's place in the picture, in pixels.
pub const wall_left = 80.0
pub const wall_top = 100.0
pub const wall_width = 1080.0
pub const wall_height = 240.0
pub const wall_bottom = wall_top + wall_height

// Anything smaller is drawn this large, so that it can be seen.
pub const least_pixels = 1.5

pub const ink = "#343a40"

pub table Paint   | color: Str | opacity: F64 | outline: Str {
  indication      | "#1c6fb8"  | 1.0          | "none"
  group           | "#1c6fb8"  | 0.15         | "#1c6fb8"
  rejected_member | "#c92a2a"  | 1.0          | "none"
  rejected_group  | "#c92a2a"  | 0.15         | "#c92a2a"
  repair          | "#ffd43b"  | 0.35         | "#9c6500"
}

pub type Anchor = start | middle | end

pub fn x_of(position: Mm, pipe: Pipe) -> F64 {
  wall_left + wall_width * F64(position) / F64(pipe.circumference)
}

pub fn y_of(depth: Mm, pipe: Pipe) -> F64 { wall_top + wall_height * F64(depth) / F64(pipe.wall) }

// Pixels for each micrometre. It gives x_of's and y_of's answers by multiplying, but only to within
// a small part of `rough_error`.
pub data RoughScale { across: F64, down: F64 }

pub const rough_error = 1e-7

pub fn RoughScale.new(pipe: Pipe) -> RoughScale {
  RoughScale {
    across: wall_width / F64(pipe.circumference.units),
    down: wall_height / F64(pipe.wall.units),
  }
}

pub inline fn RoughScale.x_of(self, position: Microns) -> F64 {
  wall_left + @across * F64(position)
}

pub inline fn RoughScale.y_of(self, depth: Microns) -> F64 { wall_top + @down * F64(depth) }

pub fn pixels(value: F64) -> Text { value.to_fixed(1) }

// `tip` shows when the pointer is over the rectangle.
pub fn rectangle(x: F64, y: F64, width: F64, height: F64, paint: Paint, tip: Str) -> Html {
  """
    <rect x="{pixels(x)}" y="{pixels(y)}" width="{pixels(width)}" height="{pixels(height)}"
      fill="{paint.color}" fill-opacity="{paint.opacity}" stroke="{paint.outline}"><title>{tip}</title></rect>

    """
}

pub fn text(x: F64, y: F64, words: Str, anchor: Anchor = :start, color: Str = ink) -> Html {
  "<text x='{pixels(x)}' y='{pixels(y)}' text-anchor='{anchor.name}' fill='{color}'>{words}</text>\n"
}
