// One job from the harbor board: a model to match in area, and a commission for the shape.
import random
import ./commission { Commission, Term, first_eight }
import ./copies { is_copy }
import ./grid { Mask, area }
import ./jigsaw { coverage }
import ./likeness { likeness }
import ./model { least_area, ragged_island }
import ./regions { Region }
import ./score { Score }
import ./seabed { Seabed }
import ./survey { Survey, islands_of, lagoons_of, survey }

pub const chart_count = 999_999
pub type ChartNumber = Int where 1 <= it <= chart_count

pub type Order {
  pub readonly number: ChartNumber,
  pub readonly commission: Commission,
  pub readonly model: Seabed,
  pub readonly model_land: Mask,
}
  claim every cell, is_dry in @model_land { is_dry == @model.is_dry(cell) }
  claim area(@model_land) > 0 and suits_none_of_first_eight(@model_land)

// A number always gives the same model, so that a friend can be sent the same job.
pub fn Order.new(number: ChartNumber, commission: Commission) -> Order {
  claim result.number == number and result.commission == commission

  var rng = random.new(number)
  loop {
    model = ragged_island(edit rng)
    model_land = model.land()
    if area(model_land) >= least_area and suits_none_of_first_eight(model_land) {
      return Order { number, commission, model, model_land }
    }
  }
}

pub fn Order.change_commission(edit self, commission: Commission) {
  claim @commission == commission
  claim @number == old @number and @model == old @model and @model_land == old @model_land

  @commission = commission
}

// A model may have the shape of a later commission. The term against copies still refuses it.
fn suits_none_of_first_eight(land: Mask) -> Bool {
  found = survey(land)
  first_eight.all(commission => not commission.unmet_terms(found, false).is_empty())
}

// What the surveyor makes of the shape.
pub data Inspection { found: Survey, unmet: List<Term> }

spec fn Order.is_cut_up_copy(self, land: Mask) -> Bool {
  islands_of(land).size >= 2 and coverage(islands_of(land), @model_land) > 0.9
}

spec fn Order.is_broken(self, term: Term, land: Mask) -> Bool {
  @commission.is_broken(
    term,
    survey(land),
    likeness(land, @model_land) > 0.82 or @is_cut_up_copy(land),
  )
}

pub fn Order.inspect(self, land: Mask) -> Inspection {
  claim result.found == survey(land)
  claim every term in @commission.terms() { result.unmet.has(term) == @is_broken(term, land) }

  found = survey(land)
  Inspection { unmet: @commission.unmet_terms(found, is_copy(land, @model_land)), found }
}

// A refusal has only the first term that's unmet, and so can't serve as a gauge.
pub type Judgment = refused(Term) | scored(Score)

pub fn Order.judge(self, land: Mask) -> Judgment {
  claim (result is :scored(_)) == @inspect(land).unmet.is_empty()
  claim (result is :scored(_)) == every term: Term { not @is_broken(term, land) }
  claim if result is :refused(term) {
    @is_broken(term, land) and @inspect(land).unmet.first() == term
  }

  // Size is never scored until the islands and lagoons are as ordered.
  claim if result is :scored(_) {
    islands_of(land).size == @commission.islands and lagoons_of(land).size == @commission.lagoons
  }

  // Both areas are the exact count of dry cells.
  claim if result is :scored(score) {
    score.built_area == land.count(is_dry => is_dry)
      and score.model_area == @model_land.count(is_dry => is_dry)
  }

  // Handing the model back never earns a score, and nor does a near copy, whatever was ordered.
  claim if land == @model_land { result is :refused(_) }
  claim if likeness(land, @model_land) > 0.82 { result is :refused(_) }
  claim if @is_cut_up_copy(land) { result is :refused(_) }

  // Nobody makes up the number of islands with a speck.
  claim if result is :scored(score) {
    every island in islands_of(land) { 7 * island.size >= score.built_area }
  }

  inspection = @inspect(land)
  if inspection.unmet.first() is some(term) { return :refused(term) }
  proof fair_shares_are_large(inspection.found.islands)
  :scored(Score { model_area: area(@model_land), built_area: inspection.found.area })
}

proof fn fair_shares_are_large(islands: [Region]) {
  require islands.size <= 3
  require every large in islands {
    every small in islands { large.size <= 3 * small.size }
  }

  claim every island in islands { 7 * island.size >= islands.sum(other => other.size) }
}

// The Trefoil's four terms, in figures that don't come from the table of commissions.
pub proof fn trefoil_has_four_terms(order: Order, land: Mask) {
  require order.commission == :trefoil

  claim if order.judge(land) returns judgment {
    (judgment is :scored(_))
      == (islands_of(land).size == 1
        and lagoons_of(land).is_empty()
        and survey(land).bays.count(bay => 12 * bay.size >= area(land)) == 3
        and not is_copy(land, order.model_land))
  }

  if order.judge(land) returns judgment {
    found = survey(land)
    copied = is_copy(land, order.model_land)
    unbroken_trefoil(found, copied)
    prove (judgment is :scored(_)) == Commission.trefoil.unmet_terms(found, copied).is_empty()
  }
}

proof fn unbroken_trefoil(found: Survey, copied: Bool) {
  claim Commission.trefoil.unmet_terms(found, copied).is_empty()
    == (found.islands.size == 1
      and found.lagoons.is_empty()
      and found.bays.count(bay => 12 * bay.size >= found.area) == 3
      and not copied)
}

// There's no gauge. Until there's a score, the model makes no difference to anything that the
// board says, beyond whether the land is a copy of it.
pub proof fn hides_the_model(order: Order, other: Order, land: Mask) {
  require order.commission == other.commission
  require is_copy(land, order.model_land) == is_copy(land, other.model_land)

  claim order.inspect(land) == other.inspect(land)
  claim if order.judge(land) returns judgment and other.judge(land) returns other_judgment {
    judgment is :scored(_) or judgment == other_judgment
  }
}
