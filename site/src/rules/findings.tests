fn find(solid: [(F64, F64)], hollow: [(F64, F64)]) -> Findings {
  findings(
    solid.map(((coast_ratio, surplus)) => Trial { coast_ratio, has_lagoon: false, surplus })
      + hollow.map(((coast_ratio, surplus)) => Trial { coast_ratio, has_lagoon: true, surplus })
  )
}

fn leanings(found: Findings) -> Text {
  [found.coast, found.lagoon].map(effect => effect?.leaning().name else "unknown").join(", ")
}

// These figures come from solving the normal equations in exact fractions, with t from a table.
test "the effects and margins are those of an ordinary regression" {
  found = find([(1.0, 4.0), (1.5, -3.0), (2.5, -9.0)], [(2.0, -20.0), (2.5, -19.0), (3.5, -30.0)])
  expect found.coast is some(coast)
    and coast.size.is_near(-7.786, 0.001)
    and coast.margin.is_near(3.69, 0.01)
  expect found.lagoon is some(lagoon)
    and lagoon.size.is_near(-12.548, 0.001)
    and lagoon.margin.is_near(5.90, 0.01)
}

test "lagoons aren't blamed for what their long coasts did" {
  found = find([(1.0, 0.0), (1.5, -5.0), (2.0, -10.0)], [(2.5, -15.0), (3.0, -20.0), (3.5, -25.0)])
  expect leanings(found) == "inflates, unclear"
}

test "nor are long coasts blamed for what lagoons did" {
  found = find([(1.0, 0.0), (1.5, 1.0), (2.0, 0.0)], [(2.5, 15.0), (3.0, 14.0), (3.5, 15.0)])
  expect leanings(found) == "unclear, deflates"
}

test "scatter isn't taken for a habit" {
  found = find([(1.0, 20.0), (1.5, -25.0), (2.0, 9.0)], [(2.0, -3.0), (2.5, 22.0), (3.0, -18.0)])
  expect leanings(found) == "unclear, unclear"
}

test "nothing is found from too few trials, or from trials that are all alike" {
  five = [(1.0, 0.0), (1.5, -5.0), (2.0, -10.0), (2.5, -15.0), (3.0, -20.0)]
  expect leanings(find([], [])) == "unknown, unknown"
  expect leanings(find(five[..4], [])) == "unknown, unknown"
  expect leanings(find(five, [])) == "inflates, unknown"
  expect leanings(find([(2.0, 30.0)], five)) == "inflates, unknown"
  expect leanings(find([(2.0, 1.0); 4], [(3.0, -9.0); 4])) == "unknown, unknown"
}
