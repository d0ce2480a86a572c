// A scene with time as its height. Each shelf's outline sweeps out a slanted tube, and although
// many of the paths cross on the floor, only two of the tubes run into each other.
import ../rules/approach { corners }
import ../rules/camera { Camera, floor_corners }
import ../rules/pair { Pair }
import ../rules/point { Point }
import ../rules/report { Highlight }
import ../rules/scene { Scene }
import ../rules/shelf { Shelf }
import ../rules/tags { Patch }
import ../rules/vector { second }
import ../rules/warehouse { exit_time }
import ../words { letter, meters }
import ./floor { Floor, Letter, Rack, floor_depth, floor_width, placement }
import ./svg { listed }

// `time` is the moment at which the shelves themselves are drawn, and `focus` is the pair to light
// up. The answer's tubes are always lit.
pub view Tower(scene: Scene, shown: List<Highlight>, focus: Pair, camera: Camera, time: Int) {
  live ends = scene.shelves.map(shelf => min(exit_time(shelf), camera.span))
  live flags = flags_of(scene, @ends, camera, time)

  <Floor camera={camera}/>
  <Ruler camera={camera}/>
  for index, shelf in scene.shelves key index {
    <g class="course paint-{index}" class.lit={focus.has(index) or scene.answer.has(index)}>
      <Course shelf={shelf} until={@ends[index]} camera={camera}/>
    </g>
  }
  <g transform={camera.plane(time)}>
    <rect class="moment" width={floor_width} height={floor_depth} opacity={camera.lift}/>
    for index, shelf in scene.shelves key index {
      if time > @ends[index] { continue }
      <g
        class="shelf paint-{index}"
        class.lit={focus.has(index)}
        transform={placement(shelf, time)}
      >
        <Rack shelf={shelf}/>
      </g>
    }
  </g>
  <Stems flags={@flags} camera={camera}/>
  <Highlights shown={shown} focus={focus} camera={camera} flags={@flags}/>
  <Flags flags={@flags} focus={focus} camera={camera}/>
}

fn center(shelf: Shelf, time: Int) -> Point { Point.of(shelf.center_at(time)) }

// One shelf's path on the floor, and the four walls of its tube.
view Course(shelf: Shelf, until: Int, camera: Camera) {
  (start, end) = (center(shelf, 0), center(shelf, until))
  foot = corners(shelf, 0).map(corner => camera.project(corner, 0))
  top = corners(shelf, until).map(corner => camera.project(corner, until))

  <polyline class="path" points={listed([camera.project(start, 0), camera.project(end, 0)])}/>
  for i in 0..4 {
    <polygon class="wall" points={listed([foot[i], foot[(i + 1) % 4], top[(i + 1) % 4], top[i]])}/>
  }
  <polygon class="foot" points={listed(foot)}/>
  <polyline class="spine" points={listed([camera.project(start, 0), camera.project(end, until)])}/>
}

// A post at each corner of the floor. The one that's furthest left is marked in seconds.
view Ruler(camera: Camera) {
  posts = floor_corners()
  leftmost = posts.min_by(corner => camera.project(corner, 0).x.ordered_bits()) else return
  step = if camera.span > 16 * second { 4 } else { 2 }

  <g class="ruler" opacity={camera.lift * camera.lift}>
    for i, post in posts key i {
      <polyline points={listed([camera.project(post, 0), camera.project(post, camera.span)])}/>
    }
    for mark in 1..=camera.span / (step * second) {
      at = camera.project(leftmost, mark * step * second)
      <polyline points={listed([at, at + Point { x: 10.0 }])}/>
      <text x={at.x + 15.0} y={at.y}>"{mark * step} s"</text>
    }
  </g>
}

// A shelf's letter, which is drawn at `place` and belongs at `home`.
data Flag { key index: Size, home: Patch, place: Patch }

// An upright picture is drawn small, so its letters are larger.
fn flag_radius(camera: Camera) -> F64 {
  if camera.is_upright { 18.0 } else { 15.0 }
}

// Seen from above, the letters ride on the shelves. They then move to the feet of the tubes, where
// they're out of the way of the near misses.
fn flags_of(scene: Scene, ends: [Int], camera: Camera, time: Int) -> List<Flag> {
  moment = if camera.lift < 0.5 { time } else { 0 }
  side = 2.0 * flag_radius(camera) + 2.0
  indexes = List.filled_by(ends.size, index => index).filter(index => moment <= ends[index])
  homes = indexes.map(index => Patch {
    center: camera.project(center(scene.shelves[index], moment), moment),
    size: Point { x: side, y: side },
  })

  places = tags.place_letters(homes, camera.size())
  List.filled_by(indexes.size, i => Flag { index: indexes[i], home: homes[i], place: places[i] })
}

// The letters fade out and in again as they change homes.
fn flag_opacity(camera: Camera) -> F64 { (2.0 * camera.lift - 1.0).abs() }

// A letter that has had to make way is tied to its home.
view Stems(flags: List<Flag>, camera: Camera) {
  for flag in flags {
    (home, place) = (flag.home.center, flag.place.center)
    if home == place { continue }
    <g class="stem paint-{flag.index}" opacity={flag_opacity(camera)}>
      <polyline points={listed([home, place])}/>
      <circle cx={home.x} cy={home.y} r="5"/>
    </g>
  }
}

view Flags(flags: List<Flag>, focus: Pair, camera: Camera) {
  for flag in flags {
    at = flag.place.center
    <g
      class="flag paint-{flag.index}"
      class.lit={focus.has(flag.index)}
      class.upright={camera.is_upright}
      opacity={flag_opacity(camera)}
    >
      <circle cx={at.x} cy={at.y} r={flag_radius(camera)}/>
      <Letter index={flag.index} at={at}/>
    </g>
  }
}

const tag_size = Point { x: 164.0, y: 36.0 }

// A mark where each highlighted pair is closest, with a tag that says by how much it missed.
view Highlights(shown: List<Highlight>, focus: Pair, camera: Camera, flags: List<Flag>) {
  live spots = shown.map(found => camera.project(found.approach.middle(), found.approach.time))
  live wanted = @spots.map(spot => Patch { center: beside(spot, camera), size: tag_size })
  live taken = flags.map(flag => flag.home) + flags.map(flag => flag.place)
  live places = tags.spread(@wanted, @taken, camera.size()).map(tag => tag.center)

  for i, found in shown key i {
    (spot, place, time) = (@spots[i], @places[i], found.approach.time)
    (from, to) =
      (camera.project(found.approach.from, time), camera.project(found.approach.to, time))
    <g class="mark" class.collision={found.is_collision} class.lit={found.pair == focus}>
      <polyline class="plumb" points={listed([spot, camera.project(found.approach.middle(), 0)])}/>
      <polyline class="leader" points={listed([spot, place - Point { x: tag_size.x / 2.0 }])}/>
      if found.is_collision {
        <circle class="burst" cx={spot.x} cy={spot.y} r="26"/>
        <circle class="core" cx={spot.x} cy={spot.y} r="7"/>
      } else {
        <polyline class="gap" points={listed([from, to])}/>
      }
    </g>
  }
  for i, found in shown key i {
    place = @places[i]
    <g
      class="mark tag"
      class.collision={found.is_collision}
      class.lit={found.pair == focus}
      transform="translate({place.x} {place.y})"
    >
      <rect
        x={tag_size.x / -2.0}
        y={tag_size.y / -2.0}
        width={tag_size.x}
        height={tag_size.y}
        rx="18"
      />
      <text>{caption(found)}</text>
    </g>
  }
}

// The tags line up along the right edge, away from the ruler and the crowd in the middle.
fn beside(spot: Point, camera: Camera) -> Point {
  Point {
    x: camera.width() - tag_size.x / 2.0 - 2.0,
    y: min(spot.y + 40.0, camera.height() - tag_size.y),
  }
}

fn caption(found: Highlight) -> Text {
  outcome = if found.is_collision { "meet" } else { meters(found.approach.gap()) }
  "{letter(found.pair.low)}·{letter(found.pair.high)} {outcome}"
}
