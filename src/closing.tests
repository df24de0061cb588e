import ./plays { play_at_random }

test "the final report fits one screen" (seed: u64, whim: u64) {
  expect screen.fits(final_report(play_at_random(seed, whim, _ => {})))
}

test "the final report has the count, and the record of the grain that flowered most" {
  game = rival.play(u64.max_value())
  lines = final_report(game)
  most = game.building.ledger.grains.map(grain => biography.flowerings(grain)).max()

  expect screen.fits(lines)
  expect lines[0].ends_with(" {game.flowerings.size} flowerings ==")
  expect lines[2].ends_with(" had {game.flowerings.size}.")
  expect lines.join(" ").count("(flowered)") == most
}

test "each verdict has its band" {
  (count, word) = each(
    (126, "no complaints"),
    (125, "concede"),
    (101, "concede"),
    (100, "adequate"),
    (75, "adequate"),
    (74, "viewing"),
    (34, "viewing"),
    (33, "donations"),
  )
  expect verdict(count, 100).contains(word)
}
