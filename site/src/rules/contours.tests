import vectors { vec2 }
import ./grid { cell_at, column_of, row_of }
import ./shapes { has_bit }
import ./survey { survey }

test "the coast lies where the slope between two cells reaches sea level" {
  bed = Seabed.of(cell => if cell == cell_at(30, 20) { 16_000 } else { 0 })
  expect outlines(bed, sea_level)
    == [[vec2(30.5, 19.75), vec2(31.25, 20.5), vec2(30.5, 21.25), vec2(29.75, 20.5)]]
}

test "there's one coastline for each island and each lagoon" (bits: [u8; 8]) {
  bed = Seabed.of(cell => {
    if has_bit(bits, column_of(cell) - 3, row_of(cell) - 3) { sea_level } else { sea_level - 1 }
  })

  found = survey(bed.land())
  expect outlines(bed, sea_level).size == found.islands.size + found.lagoons.size
}
