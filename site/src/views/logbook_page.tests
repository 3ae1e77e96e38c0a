import test_tabs { BrowserTab, css }
import ../bookkeeping { misses, strike_out_entry }
import ../playing { open_game }
import ../rules/commission { Commission }
import ../rules/logbook { Entry, Logbook }
import ../rules/score { Score }

with test_tabs

// Each game is a commission, the model's area, the land's area, and the land's own coast.
fn logbook_of_games(games: [(Commission, Int, Int, Int)]) -> Logbook {
  var book = Logbook()
  for i, (commission, model_area, built_area, coast) in games {
    score = Score { model_area, built_area }
    _ = book.add(Entry { chart: i + 1, commission, score, coast, lagoons: commission.lagoons })
  }

  book
}

// Without a lagoon the misses are +4%, 0% and -5% at fixed coasts of 1.6×, 2× and 2.5×. With one,
// they're +21%, +17% and +13% at 2.4×, 2.8× and 3.2×. The games' own coasts run the other way.
const habitual: List<(Commission, Int, Int, Int)> = [
  (:twins, 2500, 2600, 920), (:crescent, 2500, 2500, 790), (:serpent, 2500, 2375, 660),
  (:ring, 2500, 3025, 620), (:spectacles, 2500, 2925, 490), (:two_atolls, 2500, 2825, 360),
]

test "the logbook tells a habit with coasts from an opposite one with lagoons" {
  tab = open_game(book: logbook_of_games(habitual))
  tab.click("Logbook")
  expect tab.texts(css("hgroup > *"))
    == ["You miss by 10.0% on average", "Of 6 commissions, 1 fell short and 4 ran over."]
  expect tab.texts(css(".habit > *")) == [
    "Do long coasts inflate your estimates?",
    "Yes. They make land look larger, so you stop sooner.",
    "For each 1× of extra coast, you build between 10.0% less and 10.0% less, as a share of the model.",
    "1× of coast is as much shore as a round island of the same area has. A coast of 2× is twice as long as that.",
    "Do lagoons inflate your estimates?",
    "Just the opposite. They make land look smaller, so you spray more.",
    "With a lagoon, and allowing for its coast, you build between 25.0% more and 25.0% more, as a share of the model.",
  ]
}

// As it was saved before there were voyages. The misses are +2%, −3%, +1%, −4%, −8%, +5%, −12% and
// 0%.
const one_of_each = `{"entries":[`
  + `{"chart":1,"commission":"crescent","score":{"model_area":2000,"built_area":2040},"coast":600,"lagoons":0,"sketch":""},`
  + `{"chart":2,"commission":"ring","score":{"model_area":2000,"built_area":1940},"coast":600,"lagoons":1,"sketch":""},`
  + `{"chart":3,"commission":"three_islets","score":{"model_area":2000,"built_area":2020},"coast":600,"lagoons":0,"sketch":""},`
  + `{"chart":4,"commission":"serpent","score":{"model_area":2000,"built_area":1920},"coast":600,"lagoons":0,"sketch":""},`
  + `{"chart":5,"commission":"spectacles","score":{"model_area":2000,"built_area":1840},"coast":600,"lagoons":2,"sketch":""},`
  + `{"chart":6,"commission":"twins","score":{"model_area":2000,"built_area":2100},"coast":600,"lagoons":0,"sketch":""},`
  + `{"chart":7,"commission":"two_atolls","score":{"model_area":2000,"built_area":1760},"coast":600,"lagoons":2,"sketch":""},`
  + `{"chart":8,"commission":"compass_rose","score":{"model_area":2000,"built_area":2000},"coast":600,"lagoons":0,"sketch":""}`
  + `],"struck_out":[]}`

test "an older logbook opens whole, and each finding is given as a range" {
  tab = open_game()
  tab.click("Logbook")
  tab.store(:local, "logbook", one_of_each)
  expect tab.count(css("tbody tr")) == 8 and tab.count(css(".damaged, .voyages")) == 0
  expect tab.texts(css(".answer"))
    == ["Yes. They make land look larger, so you stop sooner.", "Not that the logbook can tell."]
  expect tab.texts(css(".answer + p")) == [
    "For each 1× of extra coast, you build between 12.1% less and 8.7% less, as a share of the model.",
    "With a lagoon, and allowing for its coast, you build between 2.0% less and 1.3% more, as a share of the model.",
  ]
}

test "a logbook from before the Trefoil keeps its seals, and a Trefoil is plotted at 1.8×" {
  tab = open_game()
  tab.store(:local, "logbook", one_of_each)
  expect Commission.all.filter_map(commission => tab.attribute(commission.title, "data-tip")) == [
    "Crescent: Gold seal", "Ring: Silver seal", "Three islets: Gold seal", "Serpent: Silver seal",
    "Spectacles: Bronze seal", "Twins: Silver seal", "Two atolls: Bronze seal", "Trefoil",
    "Compass rose: Gold seal",
  ]

  trefoil = `,{"chart":9,"commission":"trefoil","score":{"model_area":2000,"built_area":2140},"coast":600,"lagoons":0,"sketch":""}`
  tab.store(:local, "logbook", one_of_each.replace("],", trefoil + "],"))
  tab.click("Logbook")
  expect tab.count(css("tbody tr")) == 9 and tab.count(css(".damaged")) == 0

  // From 1× at x = 52 to 4× at 468, and up from y = 132 by 6 for each percent.
  expect place(tab, ".solid circle:last-of-type", ["cx", "cy"]) == [163.0, 90.0]
  expect tab.texts(css(".answer"))
    == ["Yes. They make land look larger, so you stop sooner.", "Not that the logbook can tell."]
  expect tab.texts(css(".answer + p")) == [
    "For each 1× of extra coast, you build between 14.7% less and 7.9% less, as a share of the model.",
    "With a lagoon, and allowing for its coast, you build between 3.8% less and 3.3% more, as a share of the model.",
  ]
}

// The plot runs from 1× at x = 52 to 4× at 468, and y goes up from 132 by 4 for each percent.
test "the plot puts each dot and line where its figures are" {
  tab = open_game(book: logbook_of_games(habitual))
  tab.click("Logbook")
  expect tab.texts(css("svg text")) == [
    "−30%",
    "−15%",
    "Equal",
    "+15%",
    "+30%",
    "1×",
    "2×",
    "3×",
    "4×",
    "The commission's fixed coast (a round island's is 1×)",
  ]
  expect tab.count(css(".solid circle")) == 3 and tab.count(css(".hollow circle")) == 3
  expect place(tab, ".solid circle:first-of-type", ["cx", "cy"]) == [135.0, 116.0]
  expect place(tab, ".solid .fit", ["x1", "y1", "x2", "y2"]) == [135.0, 116.0, 260.0, 152.0]
  expect place(tab, ".hollow .fit", ["x1", "y1", "y2"]) == [246.0, 48.0, 80.0]
}

test "the table has each game's own coast" {
  tab = open_game(book: logbook_of_games(habitual))
  tab.click("Logbook")
  expect tab.texts(css("tbody td:nth-child(5)")) == ["1.5×", "2.0×", "2.5×", "3.0×", "3.5×", "4.0×"]
}

fn place(tab: BrowserTab, selector: Str, names: [Str]) -> List<F64> {
  names.filter_map(name => tab.attribute(css(selector), name)?.to_float()).map(at => at.round())
}

test "two commissions are too few to judge by, and the logbook fits a phone" {
  tab = open_game(book: logbook_of_games(habitual[2..4]))
  tab.click("Logbook")
  tab.resize(360, 700)
  expect tab.texts(css(".answer")) == ["It's too soon to say.", "It's too soon to say."]
  expect tab.count(css(".fit")) == 0 and not tab.overflows_horizontally(css("html"))
}

test "the average of one miss is that miss, and there's none once it's struck out" {
  tab = open_game(book: logbook_of_games([(:crescent, 2826, 2827, 480)]))
  tab.click("Logbook")
  expect misses(tab) == ["+0.1%"]
  expect tab.texts(css("h2")) == ["You miss by 0.1% on average"]
  strike_out_entry(tab, 1)
  expect tab.texts(css("h2")) == [] and tab.is_visible(css(".empty"))
}
