import ./crossing { Crossing }

test "the oldest shifts are forgotten, but the best score isn't" {
  var history = History {}
  for day in 0..25 {
    history.add(1000 - day, [
      Judgment { crossing: Crossing { degrees: day, speed_gap: 0 }, mark: :missed },
    ])
  }

  expect history.best_score == 1000
  expect history.judgments().map(it => Int(it.crossing.degrees)) == List.filled_by(20, i => i + 5)
}
