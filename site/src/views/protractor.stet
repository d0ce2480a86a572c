// A chart of every pair that the player judged. Its crossing angle is read round the edge, as on a
// protractor, and its speed gap is how far out it is.
import ../rules/crossing { AngleBand, Kind, SpeedBand, all_kinds }
import ../rules/point { Point }
import ../rules/tally { Judgment, Mark, of_kind }
import ../words

const hub = 70.0
const units_per_speed = 2.4

// The speed gap at the chart's edge, in centimeters a second. Any greater one is marked there too.
const rim = 90

// Each band lies between two of these.
const angle_borders = AngleBand.all.map(band => band.start) + [180]
const speed_borders = SpeedBand.all.map(band => band.start) + [rim]

fn radius(speed_gap: Int) -> F64 { hub + F64(min(speed_gap, rim)) * units_per_speed }

// Zero degrees is on the left.
fn polar(degrees: Int, distance: F64) -> Point {
  angle = F64(degrees).to_radians()
  Point { x: 0.0 - angle.cos(), y: 0.0 - angle.sin() } * distance
}

fn written(point: Point) -> Text { "{point.x.to_fixed(1)} {point.y.to_fixed(1)}" }

fn ring_label(speed_gap: Int) -> Text {
  figure = (F64(speed_gap) / 100.0).to_fixed(2)
  if speed_gap == rim { "{figure}+" } else { figure }
}

fn sector(kind: Kind) -> Text {
  (from, to) = (kind.angle.start, angle_borders[Int(kind.angle) + 1])
  (inner, outer) = (radius(kind.speed.start), radius(speed_borders[Int(kind.speed) + 1]))

  "M {written(polar(from, outer))} A {outer} {outer} 0 0 1 {written(polar(to, outer))}"
    + " L {written(polar(to, inner))} A {inner} {inner} 0 0 0 {written(polar(from, inner))} Z"
}

pub view Protractor(judged: List<Judgment>) {
  <figure class="protractor">
    <svg viewBox="-345 -355 690 410" role="img" aria-label="Your judgments, by angle and speed gap">
      for i, kind in all_kinds() key i {
        <path class="sector" d={sector(kind)}/>
        <path
          class="heat {kind.angle.name}-{kind.speed.name}"
          d={sector(kind)}
          opacity={of_kind(judged, kind).share_missed().to_fixed(2)}
        />
      }
      for degrees in angle_borders {
        at = polar(degrees, radius(rim) + 28.0)
        <text x={at.x} y={at.y - 6.0}>"{degrees}°"</text>
      }
      for band in AngleBand.all {
        <Arrows degrees={(band.start + angle_borders[Int(band) + 1]) / 2}/>
      }
      for gap in speed_borders { <text x={radius(gap)} y="18">{ring_label(gap)}</text> }
      <text x={radius(rim / 2)} y="42">"speed gap in m/s"</text>
      for i, judgment in judged key i {
        at = polar(judgment.crossing.degrees, radius(judgment.crossing.speed_gap))
        <g class="judgment {judgment.mark.name}" transform="translate({written(at)})">
          <title>{words.judgment(judgment)}</title>
          <Symbol mark={judgment.mark}/>
        </g>
      }
    </svg>
    <figcaption>
      for mark in Mark.all {
        <span>
          <svg viewBox="-12 -12 24 24" aria-hidden="true"><Symbol mark={mark}/></svg>{mark.label}
        </span>
      }
    </figcaption>
  </figure>
}

// Two arrows that meet at this angle, outside the rim.
view Arrows(degrees: Int) {
  <g class="arrows" transform="translate({written(polar(degrees, radius(rim) + 42.0))})">
    for side in [-1, 1] {
      <path
        d="M 0 24 V -4 M -4 3 L 0 -4 L 4 3"
        transform="translate(0 -10) rotate({side * degrees / 2}) translate(0 10)"
      />
    }
  </g>
}

pub view Symbol(mark: Mark) {
  match mark {
    :spotted => <circle class="symbol dot" r="8"/>
    :missed => <path class="symbol cross" d="M -7 -7 L 7 7 M 7 -7 L -7 7"/>
    :false_alarm => <path class="symbol triangle" d="M 0 -9 L 9 7 H -9 Z"/>
  }
}
