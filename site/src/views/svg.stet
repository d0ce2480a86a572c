// What the drawings share.
import ../rules/point { Point }

// The `points` attribute of a polyline or a polygon.
pub fn listed(points: [Point]) -> Text {
  points.map(point => "{point.x.to_fixed(2)},{point.y.to_fixed(2)}").join(" ")
}
