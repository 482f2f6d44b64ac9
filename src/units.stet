// Millimetres with three decimal places. They're whole micrometres underneath, so no comparison
// rounds.
pub type Mm = Decimal(3)

// One kilometre. Two such distances, in micrometres, add up within a 32-bit vector lane.
pub const max_distance: Mm = 1_000_000

pub type Distance = Mm where 0 <= it <= max_distance

// The size of something real, which can't be zero.
pub type Extent = Mm where 0 < it <= max_distance

pub fn shown(value: Mm) -> Text { value.text().without_trailing_zeros() }

expect shown(12.5) == "12.5" and shown(100) == "100" and shown(0) == "0"
