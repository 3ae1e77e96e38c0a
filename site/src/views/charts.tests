import test_tabs { BrowserTab }
import ../playing { arc, ground_at, open_game, sweep }
import ../rules/grid { Mask, cell_count, column_of, row_of }
import ../rules/order { Order }
import ../rules/regions { neighbors }
import ../rules/strokes { land_after }

with test_tabs

// Looks at cells just behind the surf and just beyond it, all along the coast.
fn expect_drawn(tab: BrowserTab, chart: Str, land: Mask) {
  is_surf = List.filled_by(cell_count, cell => {
    neighbors(cell, :sides).any(next => land[next] != land[cell])
  })

  var looked_at = 0
  for cell in 0..cell_count by 11 {
    if is_surf[cell] or not neighbors(cell, :sides).any(next => is_surf[next]) { continue }
    expect (ground_at(tab, column_of(cell), row_of(cell), chart: chart) != :water) == land[cell]
    looked_at += 1
  }

  expect looked_at > 30
}

test "both charts show land on just the cells that are counted" {
  set_time_limit(120s)
  tab = open_game("/?chart=3&shape=ring")
  sweep(tab, arc(45.0))
  expect_drawn(tab, "#model", Order(3, :ring).model_land)
  expect_drawn(tab, "#water", land_after(arc(45.0)))
}

// The checksums in order.tests come from native code, and the page runs JavaScript.
test "a link draws the island that its number stands for" {
  set_time_limit(120s)
  tab = open_game("/?chart=999999&shape=compass_rose")
  expect tab.is_visible("Chart 999999") and tab.attribute("Compass rose", "aria-pressed") == "true"
  expect_drawn(tab, "#model", Order(999_999, :ring).model_land)
}
