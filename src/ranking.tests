import ./grains { grain_with, in_a_flower, in_the_frog }

test "the most distinguished grain has the most flowerings, then frogs, then seniority" {
  idle = grain_with([])
  lodger = grain_with([:absorbed(:a, :moss), :leaked(:a, :moss), :absorbed(:e, :moss)])

  expect most_distinguished([lodger, grain_with(in_the_frog), grain_with(in_a_flower)]) == 2
  expect most_distinguished([lodger, grain_with(in_the_frog)]) == 1
  expect most_distinguished([idle, lodger, lodger]) == 1
}
