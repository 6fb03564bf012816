// Decides how far the center moves. Strides grow on a long slope, and shrink around a peak.

pub type Direction = up | down

pub type Stride {
  size: Int = 0,
  direction: Direction? = none,
  // Whether the last move was a turn. Two half strides lead back to a place that was already
  // measured, so growing on the second would jump over the peak again and again.
  has_just_turned: Bool = false,
} where size >= 0

pub fn Stride.new() -> Stride { Stride {} }

// Notes that the center went back, in this direction. That's a turn, so another try goes half as
// far as the center really went, which is less than the last stride if a bound cut that short.
// A way back that's longer than the stride also makes up for a cut, and that part doesn't count.
pub fn Stride.turn_back(edit self, direction: Direction, distance: Int) {
  require distance >= 0

  self = Stride { size: min(distance, @size), direction, has_just_turned: true }
}

// Returns how many workers to move by. That's at least half a wobble, so that a large pool doesn't
// crawl, and at most half of the center. A gentle slope means that the peak may be near, so the
// steepness limits it too.
pub fn Stride.next(
  edit self,
  direction: Direction,
  center: Int,
  wobble: Int,
  steepness: F64,
) -> Int {
  require center >= 1, wobble >= 1

  claim 1 <= result <= max(1, center / 2)

  is_turning = @direction is some(last) and last != direction
  wanted: i128 = if @direction is none {
    wobble
  } else if is_turning {
    @size / 2
  } else if @has_just_turned {
    @size
  } else {
    i128(@size) * 2
  }

  reach = (F64(center) * steepness).to_int_clamped(0, center)
  size = max(Int(min(wanted, i128(reach))), wobble / 2).clamp(1, max(1, center / 2))
  self = Stride { size, direction, has_just_turned: is_turning }
  size
}
