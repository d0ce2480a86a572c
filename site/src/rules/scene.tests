import ./samples { gliding, three_shelves }

const first_two = Pair { low: 0, high: 1 }

test "one collision course and a clear decoy make a scene" {
  scene = Scene.checked(three_shelves(), first_two, 10_000)

  expect scene?.answer == first_two and scene?.shelves == three_shelves()
}

test "an answer that doesn't meet is refused" {
  expect Scene.checked(three_shelves(), Pair.between(0, 2), 10_000) is none
  expect Scene.checked(three_shelves(), first_two, 10_001) is none
  expect Scene.checked(three_shelves(), Pair.between(0, 3), 10_000) is none
  expect Scene.checked([], first_two, 10_000) is none
}

test "an answer that would only meet beyond the floor's edge is refused" {
  // The first two meet at (19, 8), and the others at (27, 8).
  inside = [gliding(2000, 8000, 1000, 0), gliding(2000, 4600, 1000, 200)]
  expect Scene.checked(inside, first_two, 17_000) is not none

  outside = [gliding(2000, 8000, 1000, 0), gliding(2000, 3000, 1000, 200)]
  expect Scene.checked(outside, first_two, 25_000) is none
}

test "a decoy has to clear by the margin, outline to outline" {
  var shelves = three_shelves()
  shelves[2] = gliding(16_000, 9210, -1200, 0)
  expect Scene.checked(shelves, first_two, 10_000) is not none

  shelves[2] = gliding(16_000, 9190, -1200, 0)
  expect Scene.checked(shelves, first_two, 10_000) is none
}

test "a second collision is refused, even one that comes long after the brakes" {
  leader = gliding(5000, 2000, 500, 0)
  expect Scene.checked(three_shelves() + [leader], first_two, 10_000) is not none

  chaser = gliding(1000, 2000, 600, 0)
  expect Scene.checked(three_shelves() + [chaser], first_two, 10_000) is not none
  expect Scene.checked(three_shelves() + [leader, chaser], first_two, 10_000) is none
}

test "a collision that the brakes couldn't prevent is refused" {
  shelves = [gliding(3000, 8000, 1000, 0), gliding(12_000, 1700, 0, 700)]

  expect Scene.checked(shelves, first_two, 9000) is none
}

test "a shelf that would leave the floor before it's stopped is refused" {
  expect Scene.checked(three_shelves() + [gliding(15_000, 12_000, 600, 0)], first_two, 10_000)
    is none
}

test "a shelf that's so long that it hangs over the edge is refused" {
  shelf = gliding(1000, 12_500, 500, 0)
  expect Scene.checked(three_shelves() + [shelf], first_two, 10_000) is not none

  long = Shelf { ..shelf, half_length: 1100 }
  expect Scene.checked(three_shelves() + [long], first_two, 10_000) is none
}

test "a second collision is refused, even one that comes after the pair check's minute" {
  // The gap of 3.6 m closes by 5 cm a second, so they touch after 72 s, in the middle of the floor.
  crawlers = [gliding(1000, 12_500, 100, 0), gliding(6000, 12_500, 50, 0)]

  expect Scene.checked(three_shelves() + crawlers, first_two, 10_000) is none
}

test "a shelf exits when its center reaches the edge" {
  expect warehouse.exit_time(gliding(2000, 8000, 1000, 0)) == 18_000
  expect warehouse.exit_time(gliding(2000, 8000, 0, -500)) == 16_000
}
