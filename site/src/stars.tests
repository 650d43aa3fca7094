test "a puzzle keeps its best star, in whichever order they came" {
  (gold, silver) = (Award { puzzle: 3, star: :gold }, Award { puzzle: 3, star: :silver })
  expect best_star([gold, silver], 3) == :gold and best_star([silver, gold], 3) == :gold
  expect best_star([silver, Award { puzzle: 4, star: :gold }], 3) == :silver
  expect best_star([gold, silver], 4) is none
}
