// A sheet of glass over both charts, on which the land in the air is drawn.
import browser
import vectors { vec2 }
import ../game
import ../paint/pouring
import ../pour_timer
import ../rules/grid { columns }

pub view Stream() {
  task paint {
    restart on pour_timer.progress

    await next_draw()
    pour = game.pour else return
    canvas = document.element("canvas#stream")
    glass = canvas.get_bounding_client_rect()
    model = document.element("canvas#model").get_bounding_client_rect()
    water = document.element("canvas#water").get_bounding_client_rect()
    cell_size = model.width / F64(columns)
    density = window.device_pixel_ratio

    // Setting the size also wipes the last frame.
    canvas.width = F64(canvas.client_width) * density
    canvas.height = F64(canvas.client_height) * density
    pen = canvas.get_context("2d") else return

    // The pen measures in cells, from the corner of the model's chart.
    pen.scale(density, density)
    pen.translate(model.x - glass.x, model.y - glass.y)
    pen.scale(cell_size, cell_size)
    offset = vec2(water.x - model.x, water.y - model.y) / cell_size
    pouring.paint_stream(pen, pour, pour_timer.progress, offset)
  }

  <canvas id="stream" aria-hidden="true"></canvas>
}
