import test_tabs { css, open_tab }

with test_tabs

test "both charts have the same scale in any window" {
  tab = open_tab("/")
  for (width, height) in [(1280, 800), (1921, 1080), (801, 1100), (844, 390), (320, 640)] {
    tab.resize(width, height)
    (model, water) = (tab.bounding_box(css("#model")), tab.bounding_box(css("#water")))
    expect model.width.is_near(water.width, 0.02) and model.height.is_near(water.height, 0.02)
    expect (model.width / 160.0).is_near(model.height / 120.0, 0.001)
    expect not tab.overflows_horizontally(css("html"))
  }
}
