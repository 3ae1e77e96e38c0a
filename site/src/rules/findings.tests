import math
import random
import ./commission { Commission, first_eight }
import ./score { Area, Score }

fn find(solid: [(F64, F64)], hollow: [(F64, F64)]) -> Findings {
  var trials = List<Trial>()
  for i, (coast_ratio, surplus) in solid + hollow {
    has_lagoon = i >= solid.size
    trials.push(Trial { coast_ratio, has_lagoon, surplus })
  }

  findings(trials)
}

fn leanings(found: Findings) -> Text {
  [found.coast, found.lagoon].map(effect => effect?.leaning().name else "unknown").join(", ")
}

// These figures come from solving the normal equations in exact fractions, with t from a table.
test "the effects and margins are an ordinary regression's" {
  found = find([(1.0, 4.0), (1.5, -3.0), (2.5, -9.0)], [(2.0, -20.0), (2.5, -19.0), (3.5, -30.0)])
  expect found.coast is some(coast)
    and coast.size.is_near(-7.786, 0.001)
    and coast.margin.is_near(3.69, 0.01)
  expect found.lagoon is some(lagoon)
    and lagoon.size.is_near(-12.548, 0.001)
    and lagoon.margin.is_near(5.90, 0.01)
}

test "lagoons aren't blamed for what their long coasts did" {
  found = find([(1.0, 0.0), (1.5, -5.0), (2.0, -10.0)], [(2.5, -15.0), (3.0, -20.0), (3.5, -25.0)])
  expect leanings(found) == "inflates, unclear"
}

test "nor are long coasts blamed for what lagoons did" {
  found = find([(1.0, 0.0), (1.5, 1.0), (2.0, 0.0)], [(2.5, 15.0), (3.0, 14.0), (3.5, 15.0)])
  expect leanings(found) == "unclear, deflates"
}

test "scatter isn't taken for a habit" {
  found = find([(1.0, 20.0), (1.5, -25.0), (2.0, 9.0)], [(2.0, -3.0), (2.5, 22.0), (3.0, -18.0)])
  expect leanings(found) == "unclear, unclear"
}

test "nothing is found from too few trials, or from trials that are all alike" {
  five = [(1.0, 0.0), (1.5, -5.0), (2.0, -10.0), (2.5, -15.0), (3.0, -20.0)]
  expect leanings(find([], [])) == "unknown, unknown"
  expect leanings(find(five[..4], [])) == "unknown, unknown"
  expect leanings(find(five, [])) == "inflates, unknown"
  expect leanings(find([(2.0, 30.0)], five)) == "inflates, unknown"
  expect leanings(find([(2.0, 1.0); 4], [(3.0, -9.0); 4])) == "unknown, unknown"
}

test "six trials measure a lagoon's effect, if two are of one kind, and five measure nothing" {
  four = [(1.0, 0.0), (1.5, -5.0), (2.0, -10.0), (2.5, -15.0)]
  two = [(2.0, 0.0), (3.0, -10.0)]
  expect leanings(find(four, two)) == "inflates, deflates"
  expect leanings(find(two, four)) == "inflates, inflates"
  expect leanings(find(four[..3], two)) == "unknown, unknown"
}

// With no scatter, both a lagoon and each 1× of coast add this much to the surplus.
fn steady_habits(size: F64) -> Findings {
  find(
    [(1.0, 0.0), (2.0, size), (3.0, 2.0 * size)],
    [(1.0, size), (2.0, 2.0 * size), (3.0, 3.0 * size)],
  )
}

test "a steady habit is named once it's over 1%" {
  expect leanings(steady_habits(1.0)) == "unclear, unclear"
  expect leanings(steady_habits(-1.0)) == "unclear, unclear"
  expect leanings(steady_habits(1.01)) == "deflates, deflates"
  expect leanings(steady_habits(-1.01)) == "inflates, inflates"
}

test "the margin is for 90% however long the logbook is, going by a printed table of t" {
  for (degrees, printed) in [
    (3, 2.353), (4, 2.132), (6, 1.943), (10, 1.812), (30, 1.697), (1000, 1.646),
  ] {
    expect students_t(degrees).is_near(printed, 0.01)
  }
}

test "each commission has the coast that README.md gives it" {
  expect Commission.all.map(commission => game(commission, 3000, 2500, 400).coast_ratio)
    == [2.0, 2.4, 1.9, 2.5, 2.8, 1.6, 3.2, 1.8, 2.1]
}

test "land with two lagoons is grouped with land that has one" {
  score = Score { model_area: 2000, built_area: 1900 }
  trials = [0, 1, 2].map(lagoons => Trial.of(Entry {
    chart: 1,
    commission: :ring,
    score,
    coast: 400,
    lagoons,
  }))

  expect trials.map(trial => trial.has_lagoon) == [false, true, true]
}

fn game(commission: Commission, model_area: Area, built_area: Area, coast: Size) -> Trial {
  score = Score { model_area, built_area }
  Trial.of(Entry { chart: 1, commission, score, coast, lagoons: commission.lagoons })
}

// Each shape is sprayed along one outline, and left 15% too thin as often as 15% too thick.
test "a player who misses alike on every shape has no habit" {
  outlines = [(Commission.twins, 380), (:crescent, 420), (:ring, 460), (:spectacles, 540)]
  trials = outlines.flat_map(((commission, coast)) => {
    [2550, 3450, 2550, 3450].map(built_area => game(commission, 3000, built_area, coast))
  })

  expect leanings(findings(trials)) == "unclear, unclear"
}

test "one shape with a lagoon and one without can't tell a coast's effect from a lagoon's" {
  trials = [2400, 2700, 3000, 3300, 3600].flat_map(built_area => {
    [game(:crescent, 3000, built_area, 420), game(:ring, 3000, built_area, 560)]
  })

  expect leanings(findings(trials)) == "unknown, unknown"
}

// The first two are the player's true habits. A coast's length goes as the land's area to the power
// of `growth`: 0 if they thicken an outline, 0.5 if they draw it larger, and 1 if they lengthen it.
data Player { per_coast: F64, per_lagoon: F64, growth: F64 }

// Each commission's coast, as the jet usually leaves it.
const usual_ratios = [2.0, 2.4, 1.9, 2.5, 2.8, 1.6, 3.2, 1.8, 2.1]

fn Player.play(self, commission: Commission, edit rng: random.Rng) -> Trial {
  planned = usual_ratios[Int(commission)] * (0.85 + 0.3 * rng.float())
  slip = 24.0 * (rng.float() + rng.float() + rng.float() - 1.5)
  for_lagoon = if commission.lagoons > 0 { @per_lagoon } else { 0.0 }

  // The coast sways where they stop, and where they stop changes the coast, until the two agree.
  var share = 1.0, ratio = planned
  for _ in 0..8 {
    share = 1.0 + (slip + for_lagoon + @per_coast * (ratio - 2.5)) / 100.0
    ratio = planned * share.pow(@growth - 0.5)
  }

  coast = 8.0 * ratio * (3000.0 * share / math.pi).sqrt()
  game(commission, 3000, (3000.0 * share).to_int_clamped(), coast.round().to_int_clamped())
}

fn is_within_margin(effect: Effect?, truth: F64) -> Bool {
  effect is some(found) and found.size.is_near(truth, found.margin)
}

test "nine logbooks in ten have the true habits within their margins, however the player builds" {
  set_time_limit(120s)
  (per_coast, per_lagoon) = each((0.0, 0.0), (-8.0, 0.0), (5.0, -10.0))
  player = Player { per_coast, per_lagoon, growth: each(0.0, 0.5, 1.0) }
  games = each(8, 16, 64)
  var rng = random.new(1)
  logbooks = List.filled_by(200, _ => {
    findings(List.filled_by(games, i => player.play(Commission.all[i % 9], edit rng)))
  })

  expect 165 <= logbooks.count(found => is_within_margin(found.coast, per_coast)) <= 195
  expect 165 <= logbooks.count(found => is_within_margin(found.lagoon, per_lagoon)) <= 195
}

// One game of each of the first eight commissions, with these coasts.
fn one_of_each(coasts: [Size; 8]) -> Findings {
  misses = [2, -3, 1, -4, -9, 5, -12, 0]
  findings(List.filled_by(8, i => game(first_eight[i], 3000, 3000 + 30 * misses[i], coasts[i])))
}

test "a logbook with one game of each commission finds a habit with coasts, and none with lagoons" {
  found = one_of_each([400, 420, 440, 460, 480, 500, 520, 540])
  expect leanings(found) == "inflates, unclear"
  expect found.coast is some(coast)
    and (coast.size.to_fixed(1), coast.margin.to_fixed(1)) == ("-10.4", "2.1")
  expect found.lagoon is some(lagoon)
    and (lagoon.size.to_fixed(1), lagoon.margin.to_fixed(1)) == ("-0.7", "2.1")
}

test "whatever coasts the games had, the findings are the same" (coasts: [Size; 8]) {
  expect one_of_each(coasts) == one_of_each([400; 8])
}

// Misses scatter by 15%, all in thickness, so they leave the length of each outline as it was.
fn logbook_without_habit(games: Int, ratios: [F64], edit rng: random.Rng) -> Findings {
  findings(List.filled_by(games, i => {
    coast = 8.0 * ratios[i % 9] * (3000.0 / math.pi).sqrt()
    built_area = (3000.0 + 450.0 * rng.normal()).to_int_clamped(1, 6000)
    game(Commission.all[i % 9], 3000, built_area, coast.to_int_clamped())
  }))
}

test "a player with no habit is told of each in one logbook in twenty, however they draw" {
  set_time_limit(120s)
  games = each(8, 16, 64)
  ratios = each(usual_ratios, [1.8, 2.0, 1.7, 2.1, 2.3, 1.45, 2.7, 1.6, 1.9], [2.0; 9])
  var rng = random.new(1)
  logbooks = List.filled_by(1000, _ => logbook_without_habit(games, ratios, edit rng))
  for leaning in [Leaning.inflates, :deflates] {
    expect 30 <= logbooks.count(found => found.coast?.leaning() == leaning) <= 70
    expect 30 <= logbooks.count(found => found.lagoon?.leaning() == leaning) <= 70
  }
}
