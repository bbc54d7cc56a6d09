// A number as it's published: how it's rounded, and how it's written.

// An index, a rate, a contribution or a gap.
pub type Figure = Decimal(3)

// A number that's exactly halfway between two figures comes out as a float on either side of the
// half. This moves it a billionth of a point away from zero, so that it always rounds that way.
pub fn nudge_from_zero(points: F64) -> F64 { points + (1e-9).copysign(points) }

// Returns none for a number that no figure can hold.
pub fn to_figure(points: F64) -> Figure? { Figure.from_float(nudge_from_zero(points), :half_up) }

// Gives a figure a sign, unless it's zero.
pub fn signed(figure: Figure) -> Text {
  if figure > 0 { "+{figure}" } else { figure.text() }
}

// Writes a number in the same form, without making it a Figure. The report's effects need this,
// since nothing keeps them within a Figure's range.
//
// It can't be swapped for `to_figure` within that range either. This rounds the float's exact
// value, and that rounds its shortest digits. They can differ from about 10^7 up, where the nudge
// is lost.
pub fn signed_float(points: F64) -> Text {
  nudged = nudge_from_zero(points)
  if nudged.abs() < 0.0005 { return "0.000" }
  if nudged > 0.0 { "+{nudged.to_fixed(3)}" } else { nudged.to_fixed(3) }
}
