// When the browser restarts its graphics, it gives each canvas back blank.
import browser

// Whatever paints a canvas has to begin again when this changes.
pub var canvases_restored = 0

task count_restored {
  // The event doesn't bubble, so it's caught on its way down.
  document.on_contextrestored(_ => @canvases_restored += 1, capture: true)
  await until false
}
