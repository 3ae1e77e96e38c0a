// What the logbook has found, in words.
import ../rules/findings { Effect, Findings }

pub view Habits(found: Findings) {
  <div class="habits">
    <Habit
      subject="long coasts"
      effect={found.coast}
      occasion="For each 1× of extra coast"
      needs="This takes six or so commissions of several shapes, with coasts of different lengths."
    />
    <Habit
      subject="lagoons"
      effect={found.lagoon}
      occasion="With a lagoon, and allowing for its coast"
      needs="This takes six or so commissions of several shapes, with at least two that have a lagoon and two that don't."
    />
  </div>
}

view Habit(subject: Str, effect: Effect?, occasion: Str, needs: Str) {
  <article class="card habit">
    <h3>"Do {subject} inflate your estimates?"</h3>
    if effect is some(known) {
      <p class="answer" class.clear={known.leaning() != :unclear}>{answer(known)}</p>
      <p class="muted">"{occasion}, {evidence(known)}"</p>
    } else {
      <p class="answer">"It's too soon to say."</p>
      <p class="muted">{needs}</p>
    }
  </article>
}

fn answer(effect: Effect) -> Str {
  match effect.leaning() {
    :inflates => "Yes. They make land look larger, so you stop sooner."
    :deflates => "Just the opposite. They make land look smaller, so you spray more."
    :unclear => "Not that the logbook can tell."
  }
}

fn evidence(effect: Effect) -> Text {
  direction = if effect.size < 0.0 { "less" } else { "more" }
  (size, margin) = (effect.size.abs().to_fixed(1), effect.margin.to_fixed(1))
  "you build {direction} by {size}% of the model, give or take {margin}."
}
