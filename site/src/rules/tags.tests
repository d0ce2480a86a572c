fn patches(centers: [(F64, F64)], width: F64, height: F64) -> List<Patch> {
  centers.map(((x, y)) => Patch { center: Point { x, y }, size: Point { x: width, y: height } })
}

fn centers(placed: [Patch]) -> List<(F64, F64)> {
  placed.map(patch => (patch.center.x.round(), patch.center.y.round()))
}

const picture = Point { x: 400.0, y: 720.0 }

test "tags that would overlap are stacked, and others stay put" {
  wanted = patches([(50.0, 100.0), (80.0, 110.0), (50.0, 95.0), (250.0, 100.0)], 80.0, 20.0)

  expect centers(spread(wanted, [], picture))
    == [(50.0, 100.0), (80.0, 124.0), (50.0, 148.0), (250.0, 100.0)]
  expect centers(spread(wanted, [], Point { ..picture, y: 270.0 }))
    == [(50.0, 100.0), (80.0, 76.0), (50.0, 52.0), (250.0, 100.0)]
}

test "a tag gives way to a letter, and turns back if that would take it out of the picture" {
  wanted = patches([(50.0, 490.0)], 80.0, 20.0)

  expect centers(spread(wanted, patches([(80.0, 500.0)], 30.0, 30.0), picture)) == [(50.0, 529.0)]
  expect centers(spread(wanted, patches([(80.0, 600.0)], 30.0, 230.0), picture)) == [(50.0, 471.0)]
}

test "letters that are crowded step apart, and one that has room stays at home" {
  homes = patches([(100.0, 100.0), (120.0, 100.0), (300.0, 100.0)], 30.0, 30.0)

  expect centers(place_letters(homes, picture)) == [(90.0, 100.0), (130.0, 100.0), (300.0, 100.0)]
}

test "ten letters on one spot all find room, even in a corner" {
  homes = patches(List.filled(10, each((200.0, 200.0), (0.0, 720.0))), 30.0, 30.0)
  placed = place_letters(homes, picture)

  for patch in placed {
    expect is_inside(patch, picture) and (placed + homes).count(other => overlap(patch, other)) == 1
  }
}
