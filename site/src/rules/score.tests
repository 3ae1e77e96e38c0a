fn marks(built_area: Area) -> (Int, Seal?) {
  score = Score { model_area: 3000, built_area }
  (score.per_mille(), score.seal())
}

test "one cell past a seal's limit loses it, on either side, and the figure shows why" {
  expect marks(3000) == (0, some(Seal.gold))
  expect marks(3001) == (1, some(Seal.gold))
  expect marks(3060) == (20, some(Seal.gold))
  expect marks(3061) == (21, some(Seal.silver))
  expect marks(2820) == (-60, some(Seal.silver))
  expect marks(2819) == (-61, some(Seal.bronze))
  expect marks(2639) == (-121, none)
}
