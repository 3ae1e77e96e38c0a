import ./grid { Mask, area, cell_at }
import ./shapes { discs, example, shape, sketch }
import ./strokes { land_after_all }
import ./survey { survey }

fn unmet(commission: Commission, land: Mask) -> List<Term> {
  commission.unmet_terms(survey(land), false)
}

test "each commission takes its own shape and none of the others" {
  for built in Commission.all {
    for ordered in Commission.all {
      expect unmet(ordered, example(built)).is_empty() == (ordered == built)
    }
  }
}

test "a round island isn't a crescent" { expect unmet(:crescent, discs([(80, 60, 30)])) == [:bays] }

test "nor is one with a small notch in it" {
  expect unmet(:crescent, discs([(80, 60, 30)], holes: [(110, 60, 12)])) == [:bays]
}

// Each picture has 80 cells of land, so one more on its west coast makes its bays too shallow.
fn expect_bays_at_limit(commission: Commission, picture: [Str]) {
  var land = sketch(picture)
  expect area(land) == 80 and unmet(commission, land) == []
  land[cell_at(9, 10)] = true
  expect unmet(commission, land) == [:bays] and commission.deep_bays(survey(land)) == []
}

test "a crescent's bay may be a quarter of the land, and no less" {
  expect_bays_at_limit(:crescent, [
    "#########################",
    "#########################",
    "#######..........########",
    "#######..........########",
  ])
}

test "a serpent's two may each be an eighth" {
  expect_bays_at_limit(:serpent, [
    "####.....################",
    "####.....################",
    "################.....####",
    "################.....####",
  ])
}

test "a trefoil's three may each be a twelfth" {
  var land = sketch([
    "####.....#######.....####",
    "#########################",
    "##########.....##########",
  ])

  expect area(land) == 60 and unmet(:trefoil, land) == []
  land[cell_at(9, 10)] = true
  expect unmet(:trefoil, land) == [:bays] and Commission.trefoil.deep_bays(survey(land)) == []
}

test "a T or a clover leaf may pass as a trefoil" {
  tee = shape((x, y) => (30 <= x < 130 and 20 <= y < 34) or (73 <= x < 87 and 20 <= y < 90))
  bowed_tee = shape((x, y) => tee[cell_at(x, y)] or (x is 30..=43 | 116..=129 and 14 <= y < 20))
  expect unmet(:trefoil, bowed_tee) == []
  expect unmet(:trefoil, discs([(80, 60, 14), (80, 32, 17), (56, 74, 17), (104, 74, 17)])) == []

  // The rope lies flat along a straight bar, so this has only two bays.
  expect unmet(:trefoil, tee) == [:bays] and unmet(:serpent, tee) == []
}

test "a compass rose's four may each be a sixteenth" {
  expect_bays_at_limit(:compass_rose, [
    "####.....#######.....####",
    "#########################",
    "#########################",
    "####.....#######.....####",
  ])
}

test "a shallow bay beside the deep one doesn't count, and a ring may have any bays" {
  expect unmet(:crescent, sketch(["##.##", "#####", "#...#", "#...#"])) == []
  expect unmet(:ring, sketch(["#####", "#...#", "#####", "#...#", "#...#"])) == []
}

test "two broad strokes that cross make a compass rose" {
  land = land_after_all([[(80, 25), (80, 95)], [(45, 60), (115, 60)]], :broad)
  expect unmet(:compass_rose, land) == []
}

test "a pinhole doesn't make a ring" {
  expect unmet(:ring, discs([(80, 60, 30)], holes: [(80, 60, 3)])) == [:wide_lagoons]
}

// Each picture has 24 cells of land, and its smallest lagoon has two.
fn expect_lagoon_at_limit(commission: Commission, picture: [Str]) {
  var land = sketch(picture)
  expect area(land) == 24 and unmet(commission, land) == []
  land[cell_at(9, 10)] = true
  expect unmet(commission, land) == [:wide_lagoons]
}

test "each lagoon may be a twelfth of all the land, and no less" {
  expect_lagoon_at_limit(:ring, ["#########", "#..######", "########."])
  expect_lagoon_at_limit(:spectacles, ["##########", "#....##..#", "##########"])
  expect_lagoon_at_limit(:two_atolls, ["######.####", "#....#.#..#", "######.####"])
}

test "one twin may be three times the other, and no more" {
  expect unmet(:twins, shape((x, y) => y == 9 and x is 10..=19 | 30..=59)) == []
  expect unmet(:twins, shape((x, y) => y == 9 and x is 10..=19 | 30..=60)) == [:fair_shares]
}

test "of three islets, the largest may be three times the smallest, and no more" {
  expect unmet(:three_islets, sketch(["##.####.######"])) == []
  expect unmet(:three_islets, sketch(["##.####.#######"])) == [:fair_shares]
}

test "the commissions go round in order" {
  expect Commission.crescent.next() == :ring and Commission.compass_rose.next() == :crescent
  expect Commission.two_atolls.next() == :trefoil and Commission.trefoil.next() == :compass_rose
}
