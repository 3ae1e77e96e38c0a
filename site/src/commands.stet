// The keyboard's shortcuts for the toolbar.
import widgets/shortcuts { Command }
import ./dredger
import ./game
import ./rules/jet { Nozzle, Pump }

pub type Action = pump(Pump) | nozzle(Nozzle) | undo | redo | cancel | finish

// This isn't a constant, since the proofs in app.stet can't tell that a constant's keys are valid.
pub live all: List<Command<Action>> = [
  Command { id: Action.pump(:spray), label: "Spray", keys: "s" },
  Command { id: Action.pump(:dredge), label: "Dredge", keys: "d" },
  Command { id: Action.nozzle(:fine), label: "Fine nozzle", keys: "1" },
  Command { id: Action.nozzle(:medium), label: "Medium nozzle", keys: "2" },
  Command { id: Action.nozzle(:broad), label: "Broad nozzle", keys: "3" },
  Command { id: Action.undo, label: "Undo", keys: "mod+z" },
  Command { id: Action.redo, label: "Redo", keys: "mod+shift+z" },
  Command { id: Action.cancel, label: "Drop the stroke in hand", keys: "escape" },
  Command { id: Action.finish, label: "Finish", keys: "mod+enter" },
]

pub fn perform(chosen: Action) {
  match chosen {
    :pump(pump) => dredger.set_pump(pump)
    :nozzle(nozzle) => dredger.set_nozzle(nozzle)
    :undo => dredger.undo_stroke()
    :redo => dredger.redo_stroke()
    :cancel => dredger.cancel_stroke()
    :finish => game.finish()
  }
}
