test "whatever the share, the widest gap on flat ground is at most twice the narrowest" {
  for share in 16..=whole {
    ration = Ration { share }
    lines = List.filled_by(600, k => k - 300).filter(line => ration.admits(:main, line * 4))
    gaps = List.filled_by(lines.size - 1, k => lines[k + 1] - lines[k]).sorted()
    expect gaps[gaps.size - 1] <= 2 * gaps[0]
    expect gaps[gaps.size - 1] <= 4 or share < whole / 4
  }
}

test "the latest tap ranks first, and earlier ones fall back toward their own ranks" {
  var ration = Ration()
  for level in [4, 12, 20, 12] { ration.favor(level) }
  expect [12, 20, 4].map(level => ration.rank(:main, level)) == [0, 16, 32]
  expect ration.rank(:crossing, 12) == 832
}
