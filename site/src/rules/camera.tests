fn drawn(camera: Camera, x: F64, y: F64, time: Int) -> Text {
  point = camera.project(Point { x, y }, time)
  "{point.x.to_fixed(0)} {point.y.to_fixed(0)}"
}

test "from above, the floor fills the picture and time takes no room" {
  camera = Camera { turn: 40.0, span: 10_000 }

  expect drawn(camera, 0.0, 0.0, 0) == "20 20" and drawn(camera, 20.0, 14.0, 9000) == "1020 720"
  expect camera.plane(0) == "matrix(0.50000 0.00000 0.00000 0.50000 20.00000 20.00000)"
}

test "on a tall screen the floor is turned, and not mirrored" {
  camera = Camera { is_upright: true }

  expect drawn(camera, 0.0, 0.0, 0) == "720 20" and drawn(camera, 20.0, 0.0, 0) == "720 1020"
  expect drawn(camera, 0.0, 14.0, 0) == "20 20"
}

test "a pixel leads back to the point that's drawn there, whatever room is left round the picture" {
  camera = Camera { is_upright: each(false, true) }
  room = each(Point {}, Point { x: 90.0 }, Point { y: 35.0 })
  element_size = Point { x: camera.width(), y: camera.height() } * 0.4 + room * 2.0

  for spot in floor_corners() + [Point { x: 3.0, y: 11.5 }] {
    pixel = camera.project(spot, 0) * 0.4 + room
    expect (camera.floor_under(pixel, element_size) - spot).length() < 1e-9
  }
}

test "once it's lifted, later is straight up, at a steady rate" {
  camera = Camera { lift: 1.0, turn: 40.0, span: 10_000 }

  expect [0, 5000, 10_000].map(time => drawn(camera, 10.0, 7.0, time))
    == ["520 565", "520 360", "520 155"]
}

test "the stretched floor stays in the picture however it's turned" {
  for turn in 0..360 by 5 {
    camera = Camera { is_upright: turn % 2 == 0, lift: 1.0, turn: F64(turn), span: 100 }
    for corner in [Point {}, Point { x: 20.0 }, Point { y: 14.0 }, floor_size] {
      (foot, top) = (camera.project(corner, 0), camera.project(corner, 100))
      expect 0.0 < foot.x < camera.width() and foot.y < camera.height() and top.y > -15.0
    }
  }
}

test "a line that's faced lies level, after a quarter turn at most" {
  for turn in -400..400 by 37 {
    camera = Camera { is_upright: turn % 2 == 0, lift: 1.0, turn: F64(turn) }
    line = Point { x: 0.3, y: -0.4 }
    faced = Camera { ..camera, turn: camera.turn_to_face(line) }

    expect faced.project(line, 0).y.is_near(faced.project(Point {}, 0).y, 1e-6)
    expect (faced.turn - camera.turn).abs() <= 90.0
  }
}
