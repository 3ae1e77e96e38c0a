// The job in hand.
import router
import ./dredger
import ./journal
import ./rules/commission { Commission, Term }
import ./rules/contours { coast_sketch }
import ./rules/grid { area }
import ./rules/logbook { Entry }
import ./rules/order { ChartNumber, Order, chart_count }
import ./rules/pour { Pour }
import ./rules/score { Score }

const pour_ms = 4000.0

pub var order = Order(linked_chart() else any_chart(), linked_commission() else :crescent)
pub var score: Score? = none
pub var is_practice = false
var has_been_refused = false

// This follows whole strokes, so the terms don't flicker while the jet is open.
pub live inspection = @order.inspect(dredger.settled.land())

// After one refusal the board goes on advising, until the shape is right.
pub live objection: Term? = if @has_been_refused { @inspection.unmet.first() } else { none }

// Once there's a score the model is poured, and the score is shown when `progress` reaches 1.
pub var progress = 0.0
pub live is_pouring = @score is not none and @progress < 1.0
pub live pour: Pour? = @score.map(_ => Pour(@order.model_land, dredger.settled.land()))

// A score is always that of the two charts on the screen, and the land stays as it was judged.
tested claim dredger.is_docked == (@score is not none)

tested claim if @score is some(earned) {
  earned.built_area == area(dredger.bed.land()) and earned.model_area == area(@order.model.land())
}

fn any_chart() -> ChartNumber { 1 + Random.below(chart_count) }
fn linked_chart() -> ChartNumber? { ChartNumber.of(try router.query("chart")?.to_int()) }
fn linked_commission() -> Commission? { Commission.from_name(try router.query("shape")) }

// A finished job makes way for a new chart. Otherwise the model and the sand stay as they are.
pub fn choose(commission: Commission) {
  @has_been_refused = false
  if @score is none { return @order.change_commission(commission) }
  @order = Order(any_chart(), commission)
  @score = none
  dredger.sail()
  router.replace("/")
}

pub fn finish() {
  if @score is not none { return }
  dredger.shut_jet()
  match @order.judge(dredger.settled.land()) {
    :refused(_) => @has_been_refused = true
    :scored(earned) => accept(earned)
  }
}

fn accept(earned: Score) {
  dredger.dock()
  @score = earned
  @is_practice = not journal.record(entry_for(earned))
  @progress = if Window.matches_media("(prefers-reduced-motion: reduce)") { 1.0 } else { 0.0 }
}

fn entry_for(earned: Score) -> Entry {
  Entry {
    chart: @order.number,
    commission: @order.commission,
    score: earned,
    coast: @inspection.found.coast,
    lagoons: @inspection.found.lagoons.size,
    sketch: coast_sketch(dredger.settled),
  }
}

pub fn skip_pour() { @progress = 1.0 }

task run_pour {
  run while @is_pouring

  start = await Window.next_frame()
  loop {
    now = await Window.next_frame()
    @progress = min(1.0, (now - start) / pour_ms)
  }
}
