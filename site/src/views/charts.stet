// The model's chart and the player's, side by side.
import browser
import ../game
import ../paint/sheet
import ../paint/terrain

pub view Charts() {
  <div class="charts">
    <ModelChart/>
    <WaterChart/>
  </div>
}

view ModelChart() {
  task paint {
    restart on game.order

    await next_draw()
    sheet.paint_chart(document.element("canvas#model"), pen => {
      terrain.paint_sea(pen, game.order.model)
      terrain.paint_land(pen, game.order.model, :green)
    })
  }

  <figure>
    <figcaption><strong>"The model"</strong> <span>"Chart {game.order.number}"</span></figcaption>
    <canvas
      id="model"
      width={sheet.width}
      height={sheet.height}
      role="img"
      aria-label="A ragged island"
    ></canvas>
  </figure>
}

view WaterChart() {
  task paint {
    restart on game.bed

    await next_draw()
    sheet.paint_chart(document.element("canvas#water"), pen => {
      terrain.paint_sea(pen, game.bed)
      terrain.paint_land(pen, game.bed, :sand)
    })
  }

  <figure>
    <figcaption><strong>"Your water"</strong> <span>"At the same scale"</span></figcaption>
    <canvas
      id="water"
      width={sheet.width}
      height={sheet.height}
      role="img"
      aria-label="Your chart"
    ></canvas>
  </figure>
}
