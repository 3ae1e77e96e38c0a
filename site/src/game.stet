// The job in hand, from its new chart to its score.
import browser
import ./address
import ./course
import ./dredger
import ./journal
import ./pour_timer
import ./rules/commission { Commission, Term }
import ./rules/contours { coast_sketch }
import ./rules/grid { area }
import ./rules/logbook { Entry, Standing }
import ./rules/order { ChartNumber, Order, chart_count }
import ./rules/pour { Pour }
import ./rules/score { Score }
import ./rules/voyage { VoyageNumber, chart_of, commission_of }
import ./spare

pub var order = course.leg_order()
  else Order(address.chart() else any_chart(), address.commission() else :crescent)

// A score, and whether it counted as a first try.
pub data Outcome { score: Score, standing: Standing }

pub var outcome: Outcome? = none
var has_been_refused = false

// This follows whole strokes, so the terms don't flicker while the jet is open.
pub live inspection = @order.inspect(dredger.settled.land())

// After one refusal the board goes on advising, until the shape is right.
pub live objection: Term? = if @has_been_refused { @inspection.unmet.first() } else { none }

// Once there's a score, the model is poured into the land.
pub live pour: Pour? = @outcome.map(_ => Pour(@order.model_land, dredger.settled.land()))

// What this try at the leg was counted as, or would be.
pub live leg_standing: Standing? = course.leg.map(((number, index)) => {
  @outcome?.standing else journal.book.standing(number, index)
})

tested claim if course.leg is some((number, index)) {
  @order.number == chart_of(number, index) and @order.commission == commission_of(number, index)
}

// A score is always that of the two charts on the screen, and the land stays as it was judged.
tested claim dredger.is_docked == (@outcome is not none)
tested claim pour_timer.has_begun == (@outcome is not none)

tested claim if @outcome?.score is some(earned) {
  earned.built_area == area(dredger.bed.land()) and earned.model_area == area(@order.model.land())
}

fn any_chart() -> ChartNumber { 1 + Random.below(chart_count) }

// A finished job makes way for a new chart. Otherwise the model and the sand stay as they are.
pub fn choose(commission: Commission) {
  if course.passage is not none { return }
  @has_been_refused = false
  if @outcome is none { return @order.change_commission(commission) }
  start_free_play(commission)
}

fn start_free_play(commission: Commission) {
  @order = Order(any_chart(), commission)
  clear_water()
  address.show_free_play()
}

pub fn embark(number: VoyageNumber) {
  course.enter(number)
  sail_on()
}

pub fn sail_on() {
  if course.passage is none { return }
  course.advance()
  if course.leg_order() is some(next) { @order = next }
  clear_water()
  window.scroll_to(0, 0)
}

// A leg that a crash had taken comes back a moment after the page opens.
task skip_recovered_legs {
  await until not spare.is_awaited
  if course.is_out_of_step() and not dredger.has_sand { sail_on() }
}

pub fn go_ashore() {
  course.leave()
  start_free_play(:crescent)
}

fn clear_water() {
  @outcome = none
  @has_been_refused = false
  dredger.sail()
  pour_timer.reset()
}

pub action finish() {
  skip if running

  // Until then, a chart whose score a crash had taken would seem new.
  await until not spare.is_awaited
  if @outcome is not none { return }
  dredger.shut_jet()
  match @order.judge(dredger.settled.land()) {
    :refused(_) => @has_been_refused = true
    :scored(earned) => accept(earned)
  }
}

fn accept(earned: Score) {
  dredger.dock()
  standing = if course.leg is some((number, index)) {
    journal.record_leg(number, index, entry_for(earned))
  } else {
    journal.record(entry_for(earned))
  }

  @outcome = Outcome { score: earned, standing }
  pour_timer.begin()
}

fn entry_for(earned: Score) -> Entry {
  Entry {
    chart: @order.number,
    commission: @order.commission,
    score: earned,
    coast: @inspection.found.coast,
    lagoons: @inspection.found.lagoons.size,
    sketch: coast_sketch(dredger.settled),
  }
}
