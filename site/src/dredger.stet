// The player's water, and the strokes of the jet that change it.
import router
import extra/undo
import ./rules/grid { Cell }
import ./rules/jet { Jet, Nozzle, Pump }
import ./rules/seabed { Seabed }

// What's holding the jet open. Only that can move it or shut it, so a second finger does no harm.
pub type Hand = pointer(id: Int) | keyboard

// A stroke works on its own copy of the seabed, which is kept when the stroke ends.
data Stroke { hand: Hand, bed: Seabed }

live untouched = Seabed.open_water(1)

pub var settled = @untouched
pub var jet = Jet {}
pub var aim: Cell? = none
pub var is_docked = false
var stroke: Stroke? = none
var history = undo.History<Seabed>.new(max_steps: 100)

pub live bed = @stroke?.bed else @settled
pub live is_pumping = @stroke is not none
pub live has_sand = @is_pumping or @settled != @untouched
pub live has_unfinished_land = @has_sand and not @is_docked
pub live can_undo = @is_pumping or @history.can_undo()
pub live can_redo = @history.can_redo()

pub fn set_pump(pump: Pump) { @jet.pump = pump }
pub fn set_nozzle(nozzle: Nozzle) { @jet.nozzle = nozzle }

pub fn open_jet(hand: Hand, target: Cell) {
  if @is_pumping or @is_docked { return }
  var opened = Stroke { hand, bed: @settled }
  @jet.open(edit opened.bed, target)
  @stroke = opened
  @aim = target
}

// `target` is none while the hand is off the chart, where no sand falls.
pub fn move_jet(hand: Hand, target: Cell?) {
  if edit @stroke is some(stroke) {
    if stroke.hand != hand { return }
    if @aim is some(from) and target is some(to) { @jet.sweep(edit stroke.bed, from, to) }
  }

  @aim = target
}

pub fn release(hand: Hand) {
  if @stroke?.hand == hand { shut_jet() }
}

pub fn shut_jet() {
  ended = @stroke.take() else return
  settle(ended.bed)
}

pub fn cancel_stroke() { @stroke = none }

fn settle(changed: Seabed) {
  if changed == @settled { return }
  @history.record(@settled)
  @settled = changed
}

pub fn undo_stroke() {
  shut_jet()
  @history.undo(edit @settled)
}

pub fn redo_stroke() {
  shut_jet()
  @history.redo(edit @settled)
}

pub fn wash_away() {
  shut_jet()
  settle(@untouched)
}

// The land is final from now on, until the dredger sails for new water.
pub fn dock() {
  shut_jet()
  @history.clear()
  @is_docked = true
}

pub fn sail() {
  @stroke = none
  @history.clear()
  @settled = @untouched
  @jet.pump = :spray
  @is_docked = false
}

task keep_pumping {
  run while @is_pumping

  var last_frame = await Window.next_frame()
  loop {
    now = await Window.next_frame()
    if edit @stroke is some(stroke) and @aim is some(aim) {
      @jet.hold(edit stroke.bed, aim, (now - last_frame) / 1000.0)
    }

    last_frame = now
  }
}

// A button that's let go in another window is never reported.
task shut_when_left {
  loop {
    await Window.wait_for(["blur", "visibilitychange"])
    shut_jet()
  }
}

task guard_unfinished_land {
  run while @has_unfinished_land

  await router.ask_before_leaving("Leave your land unfinished?")
}
