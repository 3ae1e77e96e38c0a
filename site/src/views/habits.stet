// What the logbook has found, in words.
import ../rules/findings { Effect, Findings }

pub view Habits(found: Findings) {
  <div class="habits">
    <Habit
      subject="long coasts"
      effect={found.coast}
      occasion="For each 1× of extra coast"
      needs="This takes six or so commissions of several shapes, with coasts of different lengths."
    >
      <p class="muted">
        "1× of coast is as much shore as a round island of the same area has. A coast of 2× is twice as long as that."
      </p>
    </Habit>
    <Habit
      subject="lagoons"
      effect={found.lagoon}
      occasion="With a lagoon, and allowing for its coast"
      needs="This takes six or so commissions of several shapes, with at least two that have a lagoon and two that don't."
    />
  </div>
}

view Habit(subject: Str, effect: Effect?, occasion: Str, needs: Str, children: view() = view() {}) {
  <article class="card habit">
    <h3>"Do {subject} inflate your estimates?"</h3>
    if effect is some(known) {
      <p class="answer" class.clear={known.leaning() != :unclear}>{answer(known)}</p>
      <p class="muted">"{occasion}, {evidence(known)}"</p>
    } else {
      <p class="answer">"It's too soon to say."</p>
      <p class="muted">{needs}</p>
    }
    children()
  </article>
}

fn answer(effect: Effect) -> Str {
  match effect.leaning() {
    :inflates => "Yes. They make land look larger, so you stop sooner."
    :deflates => "Just the opposite. They make land look smaller, so you spray more."
    :unclear => "Not that the logbook can tell."
  }
}

fn evidence(effect: Effect) -> Text {
  (least, most) = (change(effect.size - effect.margin), change(effect.size + effect.margin))
  "you build between {least} and {most}, as a share of the model."
}

fn change(percent: F64) -> Text {
  figure = "{percent.abs().to_fixed(1)}%"
  if figure == "0.0%" { return figure }
  if percent < 0.0 { "{figure} less" } else { "{figure} more" }
}

expect evidence(Effect { size: 22.9, margin: 26.8 }).contains("between 3.9% less and 49.7% more")
expect evidence(Effect { size: 5.0, margin: 2.0 }).contains("between 3.0% more and 7.0% more")
expect evidence(Effect { size: 2.0, margin: 2.04 }).contains("between 0.0% and 4.0% more")
