fn pass_tiles(edit review: Review, count: Int) {
  for _ in 0..count { review.pass_tile() }
}

test "after a change, every tile is measured and retouched before the survey and the ration" {
  var review = Review.finished()
  review.start_measuring()
  pass_tiles(edit review, 1599)
  expect review.phase == :measure(1) and review.tiles_to_retouch() == 1600
  pass_tiles(edit review, 1600)
  expect review.phase == :retouch(1) and review.tiles_to_measure() == 0
  review.pass_tile()
  expect review.phase == :survey and review.tiles_to_retouch() == 0
  review.pass_survey()
  expect review.phase == :check_ration
  review.finish()
  expect review == Review.finished()
}

test "a review that starts again goes on from its tile, and loses none of its measuring" {
  var review = Review.finished()
  review.start_measuring()
  pass_tiles(edit review, 100)
  review.restart()
  expect review.phase == :measure(1500)
  pass_tiles(edit review, 1700)
  review.restart()
  expect review.phase == :retouch(1600) and review.next_tile == 200
}
