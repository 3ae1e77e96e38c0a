import ./grid { Mask, cell_at }
import ./jet { Jet }
import ./seabed { Seabed }
import ./shapes { discs, example, shape }
import ./survey { survey }

fn unmet(commission: Commission, land: Mask) -> List<Term> {
  commission.unmet_terms(survey(land), false)
}

test "each commission takes its own shape and none of the others" {
  for built in Commission.all {
    for ordered in Commission.all {
      expect unmet(ordered, example(built)).is_empty() == (ordered == built)
    }
  }
}

test "a round island isn't a crescent" { expect unmet(:crescent, discs([(80, 60, 30)])) == [:bays] }

test "nor is one with a small notch in it" {
  expect unmet(:crescent, discs([(80, 60, 30)], holes: [(110, 60, 12)])) == [:bays]
}

test "two broad strokes that cross make a compass rose" {
  var bed = Seabed.open_water(1)
  jet = Jet { nozzle: :broad }
  for (from, to) in [(cell_at(80, 25), cell_at(80, 95)), (cell_at(45, 60), cell_at(115, 60))] {
    jet.open(edit bed, from)
    jet.sweep(edit bed, from, to)
  }

  expect unmet(:compass_rose, bed.land()) == []
}

test "a pinhole doesn't make a ring" {
  expect unmet(:ring, discs([(80, 60, 30)], holes: [(80, 60, 3)])) == [:wide_lagoons]
}

test "one twin may be three times the other, and no more" {
  expect unmet(:twins, shape((x, y) => y == 9 and x is 10..=19 | 30..=59)) == []
  expect unmet(:twins, shape((x, y) => y == 9 and x is 10..=19 | 30..=60)) == [:fair_shares]
}

test "the commissions go round in order" {
  expect Commission.crescent.next() == :ring and Commission.compass_rose.next() == :crescent
}
