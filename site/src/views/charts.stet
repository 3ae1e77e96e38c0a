// The model's chart and the player's, side by side.
import browser
import vectors { vec2 }
import ../dredger
import ../game
import ../helm
import ../paint/marks
import ../paint/pouring
import ../paint/sheet
import ../paint/terrain
import ../rules/grid { Cell, cell_under, columns }
import ./ship { Ship }
import ./stream { Stream }

pub view Charts() {
  <div class="charts">
    <ModelChart/>
    <WaterChart/>
    if game.is_pouring { <Stream/> }
  </div>
}

view ModelChart() {
  task paint {
    restart on game.order, game.pour, game.progress

    await next_draw()
    sheet.paint_chart(document.element("canvas#model"), pen => paint_model(pen))
  }

  <figure>
    <figcaption><strong>"The model"</strong> <span>"Chart {game.order.number}"</span></figcaption>
    <canvas
      id="model"
      width={sheet.width}
      height={sheet.height}
      role="img"
      aria-label="A ragged island"
    ></canvas>
  </figure>
}

view WaterChart() {
  task paint {
    restart on dredger.bed, dredger.is_pumping, game.order.commission, game.pour, game.progress

    await next_draw()
    sheet.paint_chart(document.element("canvas#water"), pen => paint_water(pen))
  }

  <figure>
    <figcaption><strong>"Your water"</strong> <span>"At the same scale"</span></figcaption>
    <canvas
      id="water"
      width={sheet.width}
      height={sheet.height}
      role="application"
      aria-label="Your water. Aim with the arrow keys, and hold Space to run the jet."
      tabindex={if dredger.is_docked { -1 } else { 0 }}
      on.keydown={helm.press(event)}
      on.keyup={helm.release(event)}
      on.blur={helm.release_all()}
      on.contextmenu={if dredger.is_pumping { event.prevent_default() }}
      on.pointerdown={
        if event.button == 0 and aim_of(event) is some(cell) {
          dredger.open_jet(:pointer(event.id), cell)
        }
      }
      on.pointermove={dredger.move_jet(:pointer(event.id), aim_of(event))}
      on.pointerleave={dredger.move_jet(:pointer(event.id), none)}
      on.pointerup={dredger.release(:pointer(event.id))}
      on.pointercancel={dredger.release(:pointer(event.id))}
    ></canvas>
    if not dredger.is_docked { <Ship/> }
  </figure>
}

fn aim_of(event: PointerEvent) -> Cell? {
  cell_under(vec2(event.x, event.y) * (F64(columns) / event.width))
}

fn paint_model(pen: CanvasRenderingContext2D) {
  terrain.paint_sea(pen, game.order.model)
  if game.pour is some(pour) {
    pouring.paint_draining(pen, game.order.model, pour, game.progress)
  } else {
    terrain.paint_land(pen, game.order.model, :green)
  }
}

fn paint_water(pen: CanvasRenderingContext2D) {
  terrain.paint_sea(pen, dredger.bed)
  terrain.paint_land(pen, dredger.bed, :sand)
  if game.pour is some(pour) {
    pouring.paint_filling(pen, dredger.bed, pour, game.progress)
  } else if not dredger.has_sand {
    marks.write_invitation(pen)
  } else if not dredger.is_pumping {
    marks.circle_specks(pen, game.inspection.found)
    marks.anchor_bays(pen, game.order.commission.deep_bays(game.inspection.found))
  }
}
