import ./score { Area }

fn legs_of(voyage: VoyageNumber) -> List<Text> {
  List.filled_by(leg_count, leg => "{chart_of(voyage, leg)} {commission_of(voyage, leg).title}")
}

// Links that have been sent name these legs by number. So if this fails, undo the change.
test "a voyage has the legs that it has always had" {
  expect legs_of(1)
    == ["1 Crescent", "2 Ring", "3 Three islets", "4 Serpent", "5 Spectacles", "6 Twins"]
  expect legs_of(2)[..3] == ["7 Two atolls", "8 Compass rose", "9 Crescent"]
  expect legs_of(8).join(", ")
    == "43 Three islets, 44 Serpent, 45 Spectacles, 46 Twins, 47 Two atolls, 48 Compass rose"
  expect legs_of(166_666)[0] == "999991 Two atolls" and legs_of(166_666)[5] == "999996 Serpent"
}

fn voyage_for(day: Str) -> Int {
  voyage_on(time.Date.parse(day) else panic("that isn't a date"))
}

test "each day has the next voyage, from the first to the last" {
  expect ["2027-01-01", "2027-01-02", "2027-01-08", "2027-03-01"].map(voyage_for) == [1, 2, 8, 60]
  expect ["2028-02-29", "2028-03-01"].map(voyage_for) == [425, 426]
  expect ["2026-12-31", "1969-07-20"].map(voyage_for) == [1, 1]
  expect ["2483-04-24", "2483-04-25", "9999-12-31"].map(voyage_for) == [166_665, 166_666, 166_666]
}

test "points go by the miss as it's shown" {
  lands: List<Area> = [4000, 4001, 3999, 4020, 4021, 2020, 2019, 2000, 6000, 1]
  expect lands.map(built_area => Int(points_for(Score { model_area: 4000, built_area })))
    == [100, 99, 99, 99, 98, 1, 0, 0, 0, 0]
}

test "each rank begins at its total" {
  totals: List<Total> = [600, 576, 575, 528, 527, 456, 455, 0]
  expect totals.map(total => rank_for(total).title).join(" ")
    == "Admiral Admiral Captain Captain Mate Mate Deckhand Deckhand"
}

test "a voyage has a rank only when it's complete, and practice adds nothing" {
  exact = Leg { score: Score { model_area: 900, built_area: 900 }, is_practice: false, sketch: "" }
  five = Voyage { number: 1, legs: List.filled(5, exact) }
  expect five.total() == 500 and five.rank() is none
  six = Voyage { number: 1, legs: five.legs + [Leg { ..exact, is_practice: true }] }
  expect six.total() == 500 and six.rank() == Rank.mate
}
