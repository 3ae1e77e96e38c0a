// The model's chart and the player's, side by side.
import browser
import vectors { vec2 }
import ../dredger
import ../game
import ../graphics
import ../helm
import ../paint/marks
import ../paint/pouring
import ../paint/sheet
import ../paint/terrain
import ../pour_timer
import ../rules/grid { Cell, cell_under, columns }
import ./ship { Ship }
import ./stream { Stream }

pub view Charts() {
  <div class="charts">
    <ModelChart/>
    <WaterChart/>
    if pour_timer.is_running { <Stream/> }
  </div>
}

view ModelChart() {
  task paint {
    restart on game.order, game.pour, graphics.canvases_restored

    await next_draw()
    await paint_model(document.element("canvas#model"))
  }

  <figure>
    <figcaption><strong>"The model"</strong> <span>"Chart {game.order.number}"</span></figcaption>
    <canvas
      id="model"
      width={sheet.width}
      height={sheet.height}
      role="img"
      aria-label="A ragged island"
    ></canvas>
  </figure>
}

view WaterChart() {
  task paint {
    restart on dredger.bed,
      dredger.is_pumping,
      game.order.commission,
      game.pour,
      graphics.canvases_restored

    await next_draw()
    await paint_water(document.element("canvas#water"))
  }

  <figure>
    <figcaption><strong>"Your water"</strong> <span>"At the same scale"</span></figcaption>
    <canvas
      id="water"
      width={sheet.width}
      height={sheet.height}
      role="application"
      aria-label="Your water. Aim with the arrow keys, and hold Space to run the jet."
      tabindex={if dredger.is_docked { -1 } else { 0 }}
      on.keydown={helm.press(event)}
      on.keyup={helm.release(event)}
      on.blur={helm.release_all()}
      on.contextmenu={if dredger.is_pumping { event.prevent_default() }}
      on.pointerdown={
        if event.button == 0 and aim_of(event) is some(cell) {
          dredger.open_jet(:pointer(event.id), cell)
        }
      }
      on.pointermove={dredger.move_jet(:pointer(event.id), aim_of(event))}
      on.pointerleave={dredger.move_jet(:pointer(event.id), none)}
      on.pointerup={dredger.release(:pointer(event.id))}
      on.pointercancel={dredger.release(:pointer(event.id))}
    ></canvas>
    if not dredger.is_docked { <Ship/> }
  </figure>
}

fn aim_of(event: PointerEvent) -> Cell? {
  cell_under(vec2(event.x, event.y) * (F64(columns) / event.width))
}

fn paint_model(canvas: HTMLCanvasElement) {
  if game.pour is some(pour) {
    layers = pouring.model_layers(game.order.model)
    await follow_pour(canvas, pen => pouring.paint_draining(pen, layers, pour, pour_timer.progress))
  } else {
    sheet.paint_chart(canvas, pen => {
      terrain.paint_sea(pen, game.order.model)
      terrain.paint_land(pen, game.order.model, :green)
    })
  }
}

fn paint_water(canvas: HTMLCanvasElement) {
  if game.pour is some(pour) {
    layers = pouring.built_layers(dredger.bed)
    await follow_pour(canvas, pen => pouring.paint_filling(pen, layers, pour, pour_timer.progress))
  } else {
    sheet.paint_chart(canvas, pen => paint_work(pen))
  }
}

fn paint_work(pen: CanvasRenderingContext2D) {
  terrain.paint_sea(pen, dredger.bed)
  terrain.paint_land(pen, dredger.bed, :sand)
  if not dredger.has_sand {
    marks.write_invitation(pen)
  } else if not dredger.is_pumping {
    marks.circle_specks(pen, game.inspection.found)
    marks.anchor_bays(pen, game.order.commission.deep_bays(game.inspection.found))
  }
}

fn follow_pour(canvas: HTMLCanvasElement, paint_frame: fn(CanvasRenderingContext2D)) {
  loop {
    shown = pour_timer.progress
    sheet.paint_chart(canvas, paint_frame)
    await until pour_timer.progress != shown
  }
}
