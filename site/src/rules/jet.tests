import ./grid { area, distance_to_edge }
import ./survey { survey }

test "one quick sweep leaves one island, and a wider nozzle leaves more land" {
  var areas = List<Int>()
  for nozzle in Nozzle.all {
    var bed = Seabed.open_water(1)
    Jet { nozzle }.sweep(edit bed, cell_at(20, 30), cell_at(140, 90))
    found = survey(bed.land())
    expect found.islands.size == 1 and found.lagoons == []
    areas.push(found.area)
  }

  expect areas[0] < areas[1] < areas[2]
}

test "sand makes a shoal before it makes land" {
  var bed = Seabed.open_water(1)
  Jet {}.open(edit bed, cell_at(80, 60))
  expect area(bed.land()) == 0
  Jet {}.hold(edit bed, cell_at(80, 60), 0.1)
  expect bed.is_dry(cell_at(80, 60))
}

test "one pass of the dredge cuts through the highest ground" {
  var bed = Seabed.of(cell => if 40 < row_of(cell) < 80 { 20_000 } else { 0 })
  jet = Jet { pump: :dredge, nozzle: each(Nozzle.fine, Nozzle.medium, Nozzle.broad) }
  jet.sweep(edit bed, cell_at(80, 10), cell_at(80, 110))
  expect survey(bed.land()).islands.size == 2
}

test "spray only raises, the dredge only lowers, and the edge stays wet" (
  jet: Jet,
  from: Cell,
  to: Cell,
) {
  before = Seabed.of(_ => 3900)
  var bed = copy before
  jet.sweep(edit bed, from, to)
  for cell, height in bed.heights {
    expect if jet.pump == :spray {
      height >= before.heights[cell]
    } else {
      height <= before.heights[cell]
    }

    expect distance_to_edge(cell) > 2 or not bed.is_dry(cell)
  }
}
