// Steers the jet from the keyboard: the arrows move it, and Space holds it open.
import vectors { vec2 }
import ./dredger
import ./rules/grid { Cell, cell_at, cell_under, center_of, columns, rows }

const time_per_cell = 25ms

var held_arrows = Set<Text>()

live aim: Cell = dredger.aim else cell_at(columns / 2, rows / 2)

pub fn press(event: KeyEvent) {
  if event.ctrl or event.alt or event.meta { return }
  match event.key {
    "ArrowUp" | "ArrowDown" | "ArrowLeft" | "ArrowRight" => _ = @held_arrows.add(event.key)
    " " => if not event.repeat { dredger.open_jet(:keyboard, @aim) }
    else => return
  }

  event.prevent_default()
}

pub fn release(event: KeyEvent) {
  @held_arrows.swap_remove(event.key)
  if event.key == " " { dredger.release(:keyboard) }
}

// A key that's let go after the chart has lost the focus is never reported to it.
pub fn release_all() {
  @held_arrows = Set<Text>()
  dredger.release(:keyboard)
}

task steer {
  run while not @held_arrows.is_empty()

  loop {
    step = vec2(push("ArrowRight") - push("ArrowLeft"), push("ArrowDown") - push("ArrowUp"))
    dredger.move_jet(:keyboard, cell_under(center_of(@aim) + step) else @aim)
    await sleep(time_per_cell)
  }
}

fn push(arrow: Str) -> F64 {
  if @held_arrows.has(arrow) { 1.0 } else { 0.0 }
}
