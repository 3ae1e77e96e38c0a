// The dredger has a clear sheet over the player's chart, so it can move without redrawing the land.
import browser
import ../dredger
import ../graphics
import ../paint/sheet
import ../paint/ship as picture
import ../rules/grid { center_of }

const anchorage = 133.0
const cells_per_second = 45.0

pub view Ship() {
  var x = anchorage
  var seconds = 0.0
  live station = if dredger.aim is some(aim) { 118.0 + 0.19 * center_of(aim).x } else { anchorage }

  task sail {
    run while @x != @station or dredger.is_pumping

    var last_frame = await Window.next_frame()
    loop {
      now = await Window.next_frame()
      step = cells_per_second * (now - last_frame) / 1000.0
      @x = @station.clamp(@x - step, @x + step)
      @seconds = now / 1000.0
      last_frame = now
    }
  }

  task paint {
    restart on @x,
      @seconds,
      dredger.aim,
      dredger.jet,
      dredger.is_pumping,
      graphics.canvases_restored

    await next_draw()
    sheet.paint_in_cells(document.element("canvas#ship"), pen => {
      picture.paint_ship(pen, @x)
      aim = center_of(dredger.aim else return)
      picture.paint_sight(pen, dredger.jet, aim)
      if dredger.is_pumping { picture.paint_spray(pen, dredger.jet, @x, aim, @seconds) }
    })
  }

  <canvas id="ship" width={sheet.width} height={sheet.height} aria-hidden="true"></canvas>
}
