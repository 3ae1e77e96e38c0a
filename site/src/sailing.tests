// Steps and logbooks that the page tests of voyages share.
import test_tabs { BrowserTab, css }
import ./playing { arc, finish, spray }
import ./rules/logbook { Entry, Logbook }
import ./rules/score { Area, Score }
import ./rules/strokes { Strokes }
import ./rules/voyage { VoyageNumber, chart_of, commission_of }

// Voyage 1's models, and the lands that `spray_leg` makes for them. They earn 100, 96, 93, 74, 60
// and 0.
const models: List<Area> = [4000, 2189, 2318, 4691, 4325, 1851]
pub const lands: List<Area> = [4000, 2228, 2391, 4100, 3460, 2800]

// The legs are counted from 1 here, as on the page.
fn strokes(leg: Int) -> Strokes {
  match leg {
    1 => [[(137, 26), (70, 10), (15, 29), (20, 81), (65, 110), (145, 109)]]
    2 => [arc(45.0)]
    3 => [[(19, 38), (82, 17)], [(97, 17), (147, 47)], [(49, 87), (109, 101)]]
    4 => [[(29, 101), (26, 33), (67, 13), (82, 105), (131, 101), (142, 24)]]
    5 => [[(74, 61), (48, 15), (10, 56), (46, 104), (116, 22), (150, 56), (114, 100), (79, 58)]]
    else => [[(58, 16), (25, 60), (58, 104)], [(100, 15), (135, 59), (102, 106)]]
  }
}

pub fn spray_leg(tab: BrowserTab, leg: Int) {
  spray(tab, strokes(leg), if leg is 2 | 5 { :medium } else { :broad })
}

pub fn play(tab: BrowserTab, leg: Int) {
  spray_leg(tab, leg)
  finish(tab)
}

// Each voyage has a land for each leg that's scored, and voyage 1's models.
pub fn logbook_of(voyages: [(VoyageNumber, List<Area>)]) -> Logbook {
  var book = Logbook()
  for (number, areas) in voyages {
    for leg, built_area in areas {
      (chart, commission) = (chart_of(number, leg), commission_of(number, leg))
      score = Score { model_area: models[leg], built_area }
      entry = Entry { chart, commission, score, coast: 600, lagoons: commission.lagoons }
      _ = book.add_leg(number, leg, entry)
    }
  }

  book
}

// The voyage, the leg and the points, on one line.
pub fn bearing(tab: BrowserTab) -> Text { tab.texts(css(".bearing, .tally")).join(", ") }
