// Facts about whole numbers that the proofs about outlines need. None of this runs.

// A point (x, y) is in a box that faces (fx, fy). Along the axis (ax, ay), it can't be further out
// than the box's corners are.
pub proof fn box_bounds_its_points(
  fx: Int,
  fy: Int,
  length: Int,
  width: Int,
  x: Int,
  y: Int,
  ax: Int,
  ay: Int,
) {
  require fx != 0 or fy != 0
  require (fx * x + fy * y).abs() <= length * (fx * fx + fy * fy)
  require (fx * y - fy * x).abs() <= width * (fx * fx + fy * fy)
  claim (ax * x + ay * y).abs()
    <= length * (fx * ax + fy * ay).abs() + width * (fx * ay - fy * ax).abs()

  scale = fx * fx + fy * fy
  (along, across) = (fx * x + fy * y, fx * y - fy * x)
  (cosine, sine) = (fx * ax + fy * ay, fx * ay - fy * ax)

  // The point's shadow on the axis is the sum of the shadows of its two parts.
  prove (ax * x + ay * y) * scale == along * cosine + across * sine
  bounded_sum(ax * x + ay * y, scale, along, cosine, length, across, sine, width)
}

proof fn bounded_sum(
  sum: Int,
  scale: Int,
  a: Int,
  b: Int,
  length: Int,
  c: Int,
  d: Int,
  width: Int,
) {
  require scale > 0 and sum * scale == a * b + c * d
  require a.abs() <= length * scale and c.abs() <= width * scale
  claim sum.abs() <= length * b.abs() + width * d.abs()

  prove (a * b).abs() <= length * scale * b.abs()
  prove (c * d).abs() <= width * scale * d.abs()
}

// A line is at least as long as its shadow on an axis, which is the Cauchy-Schwarz inequality.
pub proof fn shadow_is_shorter(ax: Int, ay: Int, length: Int, x: Int, y: Int, gap: Int) {
  require gap >= 0 and length > 0 and length * length >= ax * ax + ay * ay
  require ax * x + ay * y >= gap * length
  claim x * x + y * y >= gap * gap

  shadow = ax * x + ay * y
  aside = ax * y - ay * x

  // By Pythagoras, the line's square is its shadow's square and something more.
  prove (ax * ax + ay * ay) * (x * x + y * y) == shadow * shadow + aside * aside
  square_grows(gap * length, shadow)
  square_grows(0, aside.abs())
  mul_monotonic(ax * ax + ay * ay, length * length, x * x + y * y)
}

proof fn square_grows(small: Int, large: Int) {
  require 0 <= small <= large
  claim small * small <= large * large
}

// What changes at a steady rate is lowest at the start or at the end.
pub proof fn lowest_at_an_end(rate: Int, time: Int, until: Int) {
  require 0 <= time <= until
  claim rate * time >= min(0, rate * until)
}
