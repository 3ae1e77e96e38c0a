// How close the new land came to the model's area.
import json { Json }
import ./grid { cell_count }

pub type Area = Int where 1 <= it <= cell_count

pub data Score { model_area: Area, built_area: Area }
pub Score is Json

// `within` is the largest miss that earns the seal, in percent.
pub table Seal | title: Str    | within: Int {
  gold         | "Gold seal"   | 2
  silver       | "Silver seal" | 6
  bronze       | "Bronze seal" | 12
}

// In cells. A shortage is negative.
pub fn Score.surplus(self) -> Int { @built_area - @model_area }

// The surplus in tenths of a percent. It's rounded away from zero, so that a figure which reads as
// 2.0% always has the gold seal, and only an exact match reads as 0.0%.
pub fn Score.per_mille(self) -> Int {
  claim (result > 0) == (@built_area > @model_area) and (result < 0) == (@built_area < @model_area)
  claim (result.abs() - 1) * @model_area < 1000 * (@built_area - @model_area).abs()
  claim result.abs() * @model_area >= 1000 * (@built_area - @model_area).abs()

  miss = (1000 * @surplus().abs()).ceil_div(@model_area)
  if @surplus() < 0 { -miss } else { miss }
}

// In tenths of a percent, whichever way each score missed.
pub fn mean_miss(scores: [Score]) -> Int {
  require not scores.is_empty()

  // It's no better than the best miss that's shown, and no worse than the worst.
  claim any score in scores { score.per_mille().abs() <= result }
  claim any score in scores { score.per_mille().abs() >= result }

  scores.sum(score => score.per_mille().abs()).ceil_div(scores.size)
}

pub fn Score.seal(self) -> Seal? {
  spec miss = 100 * (@built_area - @model_area).abs()
  claim (result == Seal.gold) == (miss <= 2 * @model_area)
  claim (result == Seal.silver) == (2 * @model_area < miss <= 6 * @model_area)
  claim (result == Seal.bronze) == (6 * @model_area < miss <= 12 * @model_area)

  Seal.all.first_where(seal => @per_mille().abs() <= 10 * seal.within)
}
