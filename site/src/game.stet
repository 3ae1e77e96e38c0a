// The job in hand, and the voyage that it's a leg of, if any.
import browser
import router
import ./dredger
import ./journal
import ./rules/commission { Commission, Term }
import ./rules/contours { coast_sketch }
import ./rules/grid { area }
import ./rules/logbook { Entry, Stage, Standing }
import ./rules/order { ChartNumber, Order, chart_count }
import ./rules/pour { Pour }
import ./rules/score { Score }
import ./rules/voyage { Leg, LegIndex, Total, Voyage, VoyageNumber, chart_of, commission_of }
import ./spare

const pour_ms = 4000.0

pub data Passage { number: VoyageNumber, stage: Stage, to_beat: Total? = none }

// This is none in free play. It stays on its leg even if another tab goes ahead.
pub var passage: Passage? = linked_passage()

pub live leg: (VoyageNumber, LegIndex)? = if @passage
    is some(Passage { number, stage: :leg(index), .. }) {
  (number, index)
} else {
  none
}

pub var order =
  leg_order() else Order(linked_chart() else any_chart(), linked_commission() else :crescent)

pub var score: Score? = none
pub var is_practice = false
var scored_as: Standing? = none
var has_been_refused = false

// This follows whole strokes, so the terms don't flicker while the jet is open.
pub live inspection = @order.inspect(dredger.settled.land())

// After one refusal the board goes on advising, until the shape is right.
pub live objection: Term? = if @has_been_refused { @inspection.unmet.first() } else { none }

// Once there's a score the model is poured, and the score is shown when `progress` reaches 1.
pub var progress = 0.0
pub live is_pouring = @score is not none and @progress < 1.0
pub live pour: Pour? = @score.map(_ => Pour(@order.model_land, dredger.settled.land()))

// What this try at the leg was counted as, or would be.
pub live standing: Standing? = if @scored_as is none and @leg is some((number, index)) {
  journal.book.standing(number, index)
} else {
  @scored_as
}

// A leg is saved as soon as it's scored, but its points would give the result away before the pour.
pub live legs_shown: List<Leg> = match @leg {
  some((number, index)) => {
    scored = journal.book.legs_of(number)
    if @score is none or @is_pouring { scored[..min(index, scored.size)] } else { scored }
  }
  none => []
}

// The logbook can be read during a pour, so it holds that leg back too.
pub live voyages_shown: List<Voyage> = journal.book.voyages.filter_map(begun => {
  if not @is_pouring or @passage?.number != begun.number { return some(begun) }
  if @legs_shown.is_empty() { none } else { some(Voyage { ..begun, legs: @legs_shown }) }
})

tested claim if @leg is some((number, index)) {
  @order.number == chart_of(number, index) and @order.commission == commission_of(number, index)
}

// A score is always that of the two charts on the screen, and the land stays as it was judged.
tested claim dredger.is_docked == (@score is not none)

tested claim if @score is some(earned) {
  earned.built_area == area(dredger.bed.land()) and earned.model_area == area(@order.model.land())
}

fn any_chart() -> ChartNumber { 1 + Random.below(chart_count) }
fn linked_chart() -> ChartNumber? { ChartNumber.of(try router.query("chart")?.to_int()) }
fn linked_commission() -> Commission? { Commission.from_name(try router.query("shape")) }

fn linked_passage() -> Passage? {
  number = try VoyageNumber.of(try linked_digits("voyage"))
  Passage { number, stage: journal.book.stage(number), to_beat: linked_total() }
}

fn linked_total() -> Total? { Total.of(try linked_digits("beat")) }
fn linked_digits(name: Str) -> Int? { router.query(name)?.bytes.parse_digits(10) }

fn leg_order() -> Order? {
  (number, index) = try @leg
  Order(chart_of(number, index), commission_of(number, index))
}

// A finished job makes way for a new chart. Otherwise the model and the sand stay as they are.
pub fn choose(commission: Commission) {
  if @passage is not none { return }
  @has_been_refused = false
  if @score is none { return @order.change_commission(commission) }
  @order = Order(any_chart(), commission)
  clear_water()
  router.replace("/")
}

// Goes to the voyage's first unscored leg, or to its summary.
pub fn sail_on() {
  current = @passage else return
  @passage = Passage { ..current, stage: journal.book.stage(current.number) }
  if leg_order() is some(next) { @order = next }
  clear_water()
  window.scroll_to(0, 0)
}

// A leg that a crash had taken comes back a moment after the page opens.
task skip_recovered_legs {
  await until not spare.is_awaited
  current = @passage else return
  if current.stage != journal.book.stage(current.number) and not dredger.has_sand { sail_on() }
}

// A score to beat belongs to its own voyage, and is dropped for any other.
pub fn embark(number: VoyageNumber) {
  if @passage?.number != number {
    @passage = Passage { number, stage: :leg(0) }
    router.replace("/?voyage={number}")
  }

  sail_on()
}

pub fn go_ashore() {
  @passage = none
  @order = Order(any_chart(), :crescent)
  clear_water()
  router.replace("/")
}

fn clear_water() {
  @score = none
  @scored_as = none
  @has_been_refused = false
  dredger.sail()
}

pub action finish() {
  skip if running

  // Until then, a chart whose score a crash had taken would seem new.
  await until not spare.is_awaited
  if @score is not none { return }
  dredger.shut_jet()
  match @order.judge(dredger.settled.land()) {
    :refused(_) => @has_been_refused = true
    :scored(earned) => accept(earned)
  }
}

fn accept(earned: Score) {
  dredger.dock()
  @score = earned
  if @leg is some((number, index)) {
    @scored_as = journal.record_leg(number, index, entry_for(earned))
  } else {
    @is_practice = not journal.record(entry_for(earned))
  }

  @progress = if Window.matches_media("(prefers-reduced-motion: reduce)") { 1.0 } else { 0.0 }
}

fn entry_for(earned: Score) -> Entry {
  Entry {
    chart: @order.number,
    commission: @order.commission,
    score: earned,
    coast: @inspection.found.coast,
    lagoons: @inspection.found.lagoons.size,
    sketch: coast_sketch(dredger.settled),
  }
}

pub fn skip_pour() { @progress = 1.0 }

task run_pour {
  run while @is_pouring

  start = await Window.next_frame()
  loop {
    now = await Window.next_frame()
    @progress = min(1.0, (now - start) / pour_ms)
  }
}
