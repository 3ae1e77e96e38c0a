// Times the pour, which begins with a score and holds it back until `progress` reaches 1.

const pour_ms = 4000.0

pub var has_begun = false
pub var progress = 0.0
pub live is_running = @has_begun and @progress < 1.0
pub live has_ended = @has_begun and not @is_running

pub fn begin() {
  @has_begun = true
  @progress = if Window.matches_media("(prefers-reduced-motion: reduce)") { 1.0 } else { 0.0 }
}

pub fn skip() { @progress = 1.0 }
pub fn reset() { @has_begun = false }

task advance {
  run while @is_running

  start = await Window.next_frame()
  loop {
    now = await Window.next_frame()
    @progress = min(1.0, (now - start) / pour_ms)
  }
}
