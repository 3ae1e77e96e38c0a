// A voyage is six charts in a row, which earn points toward a rank.
import json { Json }
import time
import ./commission { Commission, first_eight }
import ./order { ChartNumber }
import ./score { Score }

pub const voyage_count = 166_666
pub const leg_count = 6
pub const full_points = 100

pub type VoyageNumber = Int where 1 <= it <= voyage_count
pub type LegIndex = Int where 0 <= it < leg_count
pub type Points = Int where 0 <= it <= full_points
pub type Total = Int where 0 <= it <= leg_count * full_points

pub fn chart_of(voyage: VoyageNumber, leg: LegIndex) -> ChartNumber {
  claim result == 6 * voyage - 5 + leg

  leg_count * (voyage - 1) + leg + 1
}

// Points can be earned on a chart in only one place.
pub proof fn legs_share_no_chart(
  voyage: VoyageNumber,
  leg: LegIndex,
  other_voyage: VoyageNumber,
  other_leg: LegIndex,
) {
  require chart_of(voyage, leg) == chart_of(other_voyage, other_leg)
  claim voyage == other_voyage and leg == other_leg
}

pub fn commission_of(voyage: VoyageNumber, leg: LegIndex) -> Commission {
  claim result != :trefoil

  first_eight[(chart_of(voyage, leg) - 1) % first_eight.size]
}

const first_day = time.Date.of(2027, 1, 1) else panic("that isn't a date")

pub fn voyage_on(day: time.Date) -> VoyageNumber {
  (day.day_number() - first_day.day_number() + 1).clamp(1, voyage_count)
}

pub fn points_for(score: Score) -> Points {
  // It's 100, less 2 for each 1% of the miss as shown, rounded down and never under 0.
  spec tenths = 1000 - 2 * score.per_mille().abs()
  claim if tenths < 0 { result == 0 } else { 10 * result <= tenths < 10 * (result + 1) }

  // Only an exact match earns them all.
  claim (result == 100) == (score.built_area == score.model_area)

  max(0, full_points - score.per_mille().abs().ceil_div(5))
}

// Nobody loses by coming closer, from either side.
pub proof fn closer_earns_no_less(near: Score, far: Score) {
  require near.model_area == far.model_area
  require (near.built_area - near.model_area).abs() <= (far.built_area - far.model_area).abs()
  claim points_for(near) >= points_for(far)
}

// `from` is the least total that earns the rank.
pub table Rank | title: Str | from: Int {
  admiral      | "Admiral"  | 576
  captain      | "Captain"  | 528
  mate         | "Mate"     | 456
  deckhand     | "Deckhand" | 0
}

pub fn rank_for(total: Total) -> Rank {
  claim (result == :admiral) == (576 <= total)
  claim (result == :captain) == (528 <= total < 576)
  claim (result == :mate) == (456 <= total < 528)

  Rank.all.first_where(rank => total >= rank.from) else panic("a deckhand needs no points")
}

// A leg that has been scored. It has its own score and sketch, since its entry may be struck out.
pub data Leg { score: Score, is_practice: Bool, sketch: Text }
pub Leg is Json

pub fn Leg.points(self) -> Points {
  claim result == if @is_practice { 0 } else { points_for(@score) }

  if @is_practice { 0 } else { points_for(@score) }
}

pub fn total_of(legs: [Leg]) -> Total {
  require legs.size <= leg_count

  legs.sum(leg => Int(leg.points()))
}

// A voyage that has been begun, and the legs that have been scored so far.
pub data Voyage { key number: VoyageNumber, legs: List<Leg> } where 1 <= legs.size <= leg_count
pub Voyage is Json

pub fn Voyage.total(self) -> Total { total_of(@legs) }

pub fn Voyage.rank(self) -> Rank? {
  claim if @legs.size == 6 { result == rank_for(total_of(@legs)) } else { result is none }

  if @legs.size == leg_count { rank_for(@total()) } else { none }
}
