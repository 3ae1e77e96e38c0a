import test_tabs { BrowserTab, css }
import ../playing { open_game, pixel_of, point }

with test_tabs

fn is_sand_in_the_air(tab: BrowserTab) -> Bool {
  (x, y) = pixel_of(tab, 60, 60)
  List.filled_by(24, i => F64(i - 12)).any(dx => tab.color_at(css("#ship"), x + dx, y - 6.0).a > 0)
}

test "sand flies only while the jet is open" {
  tab = open_game()
  point(tab, 60, 60)
  expect not is_sand_in_the_air(tab)
  tab.pointer_down()
  expect is_sand_in_the_air(tab)
  tab.pointer_up()
  expect not is_sand_in_the_air(tab)
}
