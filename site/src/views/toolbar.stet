// The dredger's controls.
import icons { Icon }
import ../dredger
import ../rules/jet { Nozzle, Pump }

pub view Toolbar() {
  <div class="tools">
    <div class="segmented" role="group" aria-label="Pump">
      for pump in Pump.all {
        <button aria-pressed={dredger.jet.pump == pump} on.click={dredger.set_pump(pump)}>
          {pump.label}
        </button>
      }
    </div>
    <div class="segmented" role="group" aria-label="Nozzle">
      for nozzle in Nozzle.all {
        <button
          aria-label="{nozzle.label} nozzle"
          data-tip="{nozzle.label} nozzle"
          aria-pressed={dredger.jet.nozzle == nozzle}
          on.click={dredger.set_nozzle(nozzle)}
        >
          <span class="bore" style.width="{nozzle.reach}px"></span>
        </button>
      }
    </div>
    <div class="edits">
      <IconButton label="Undo" disabled={not dredger.can_undo} on.click={dredger.undo_stroke()}>
        <Icon name={icons.undo_2}/>
      </IconButton>
      <IconButton label="Redo" disabled={not dredger.can_redo} on.click={dredger.redo_stroke()}>
        <Icon name={icons.redo_2}/>
      </IconButton>
      <IconButton
        label="Wash it all away"
        disabled={not dredger.has_sand}
        on.click={dredger.wash_away()}
      >
        <Icon name={icons.trash_2}/>
      </IconButton>
    </div>
  </div>
}

pub view IconButton(label: Str, children: view(), ...button) {
  <button class="icon ghost" aria-label={label} data-tip={label} ...>children()</button>
}
