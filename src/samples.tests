// Values that several modules' tests share.
import random
import ./acceptance { Acceptance, Limit }
import ./arc { Arc }
import ./assessment { Assessment }
import ./flaw { Flaw, Pipe }
import ./indications { Indications, Measurement }
import ./interaction { Basis, Spacing, Spacings }
import ./project { Project }
import ./repair { Repair }
import ./totals { Total }
import ./units { Distance, Extent, Mm }

pub const metre_pipe = Pipe { circumference: 1000, wall: 20 }

pub fn flaw_at(start: Distance, length: Extent, top: Distance = 5, bottom: Extent = 7) -> Flaw {
  Flaw { arc: Arc { start, length }, top, bottom }
}

pub fn fixed_spacings(around: Distance, through: Distance) -> Spacings {
  Spacings { around: Spacing { fixed: around }, through: Spacing { fixed: through } }
}

// A row of an indications file.
pub data Indication { id: Text, measurement: Measurement }

// Each flaw's id is its index, after `prefix`.
pub fn numbered(flaws: [Flaw], prefix: Str = "") -> List<Indication> {
  List.filled_by(flaws.size, i => Indication {
    id: "{prefix}{i}",
    measurement: :complete(flaws[i]),
  })
}

pub fn gathered(rows: [Indication]) -> Indications {
  var all = Indications {}
  for row in rows { all.add(row.id, row.measurement) }
  all
}

// The measured rows come first.
pub fn rows_of(all: Indications) -> List<Indication> {
  all.measured.map(each => Indication {
    id: all.ids.text(each.id),
    measurement: :complete(each.flaw.unpacked()),
  })
    + all.unmeasured.map(each => Indication {
      id: all.ids.text(each.id),
      measurement: :missing(each.missing),
    })
}

pub fn assessed(rows: [Indication], rules: Project) -> Assessment {
  assessment.assess(gathered(rows), rules)
}

// Only flaws that touch are merged, and those over `tallest` are rejected.
pub fn assessed_alone(flaws: [Flaw], tallest: Extent, id: Str = "A") -> Assessment {
  rules = Project {
    pipe: metre_pipe,
    spacing: fixed_spacings(0, 0),
    acceptance: Acceptance { limits: [Limit { height: tallest, length: 1000 }], surface: none },
    repair: Repair {},
  }

  assessed(numbered(flaws, id), rules)
}

// A made-up weld. Its sizes are all drawn in proportion, so that some pairs interact and some
// don't.
pub data Weld { pipe: Pipe, spacings: Spacings, flaws: List<Flaw> }

fn any_spacing(edit rng: random.Rng, room: Int) -> Spacing {
  percents = [0, 0, 1, 33, 50, 100, 150, rng.below(400), 1_000_000]
  Spacing {
    fixed: Mm.units(if rng.below(2) == 0 { 0 } else { rng.below(room + 1) }),
    percent: percents[rng.below(percents.size)],
    of: Basis.all[rng.below(Basis.all.size)],
  }
}

// The pipe's sizes are in micrometres. In a tiny one, ties and exact limits are common.
pub fn any_weld(seed: u64, count: Int, circumference: Int, wall: Int) -> Weld {
  var rng = random.new(seed)
  longest = max(circumference / (1 + rng.below(2 * count + 1)), 1)
  tallest = max(wall / (1 + rng.below(8)), 1)

  var flaws = List<Flaw>()
  for _ in 0..count {
    height = 1 + rng.below(tallest)
    top = rng.below(wall - height + 1)
    start = Mm.units(rng.below(circumference))
    flaws.push(
      flaw_at(start, Mm.units(1 + rng.below(longest)), Mm.units(top), Mm.units(top + height))
    )
  }

  Weld {
    pipe: Pipe { circumference: Mm.units(circumference), wall: Mm.units(wall) },
    spacings: Spacings {
      around: any_spacing(edit rng, longest),
      through: any_spacing(edit rng, tallest),
    },
    flaws,
  }
}

pub table PipeSize | circumference: Int | wall: Int {
  tiny             | 60                 | 8
  small            | 2_000              | 30
  real             | 1_916_000          | 19_100
  largest          | 1_000_000_000      | 1_000_000_000
}

// Most are plain, and the rest are long, or have to be changed before they're shown.
fn any_id(edit rng: random.Rng, number: Int) -> Text {
  odd = [
    "Ø",
    "<&>",
    "\"'",
    "\u{200e}",
    "\u{202e}",
    "\u{1b}",
    "\u{7f}",
    "\r\n",
    "\u{fffe}",
    "a b",
    "-".repeat(rng.below(40)),
  ]
  "{number}{if rng.below(4) == 0 { odd[rng.below(odd.size)] } else { "" }}."
}

// Up to `most` totals. Most limits are a small part of their stretch, as real ones are.
pub fn any_totals(edit rng: random.Rng, most: Int, circumference: Int) -> List<Total> {
  var all = List<Total>()
  for _ in 0..rng.below(most + 1) {
    within = 1 + rng.below(circumference * 5 / 4 / (1 + rng.below(4)))
    percent = rng.below(101) / (1 + rng.below(3))
    stated = if rng.below(4) == 0 { none } else { some(Mm.units(within)) }
    all.push(
      if rng.below(2) == 0 {
        Total { percent, within: stated }
      } else {
        Total { length: Mm.units(within * percent / 100), within: stated }
      }
    )
  }

  all
}

pub fn any_assessment(seed: u64, count: Int, size: PipeSize) -> Assessment {
  weld = any_weld(seed, count, size.circumference, size.wall)
  var rng = random.new(seed)
  limit = Limit {
    height: Mm.units(1 + rng.below(size.wall)),
    length: Mm.units(1 + rng.below(size.circumference)),
  }

  blank_one_in = [1, 10, 1000, 1000][rng.below(4)]
  rows = List.filled_by(count, i => Indication {
    id: any_id(edit rng, i),
    measurement: if rng.below(blank_one_in) == 0 {
      :missing([:depth])
    } else {
      :complete(weld.flaws[i])
    },
  })

  acceptance = Acceptance {
    limits: [limit],
    surface: none,
    totals: any_totals(edit rng, 2, size.circumference),
  }

  repair = Repair { min_wall: Mm.units(rng.below(size.wall) * rng.below(2)) }
  assessment.assess(
    Indications { ..gathered(rows), lacks_heights: rng.below(2) == 0 },
    Project { pipe: weld.pipe, spacing: weld.spacings, acceptance, repair },
  )
}

// Small flaws near the outer surface, in a short arc that may end at the picture's edge. About
// half are rejected.
pub fn shallow_crowd(seed: u64, count: Int) -> Assessment {
  // These only use up the shorter names.
  var flaws =
    List.filled_by([0, 5, 95, 995][Int(seed % 4)], i => flaw_at(Mm.units(2 * i), 0.001, 19, 19.01))

  var rng = random.new(seed)
  (span, deepest) = (1 + rng.below(200_000), 1 + rng.below(4000))
  from = [0, 500_000, 1_000_000 - span][rng.below(3)]
  for _ in 0..count {
    top = rng.below(deepest)
    flaws.push(
      flaw_at(
        Mm.units(from + rng.below(span)),
        Mm.units(1 + rng.below([100, 50_000][rng.below(2)])),
        Mm.units(top),
        Mm.units(top + 1 + rng.below(100)),
      )
    )
  }

  assessed_alone(flaws, tallest: 0.05)
}
