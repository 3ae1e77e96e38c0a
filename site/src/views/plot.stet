// Each trial's miss against its commission's fixed coast, with the lines that were fitted to them.
import ../rules/findings { Findings, Group, Trial }
import ../words

const left = 52.0
const right = 468.0
const middle = 132.0
const half_height = 120.0

// Coasts run from 1 to `longest`, and misses from `-widest` to `widest` percent.
data Axes { longest: Int, widest: Int }

fn Axes.fitting(trials: [Trial]) -> Axes {
  longest = trials.map(trial => trial.coast_ratio).max() else 0.0
  widest = trials.map(trial => trial.surplus.abs()).max() else 0.0
  Axes {
    longest: max(3, longest.ceil().to_int_clamped()),
    widest: 10 * max(1, (widest / 10.0).ceil().to_int_clamped()),
  }
}

fn Axes.x(self, coast_ratio: F64) -> F64 {
  (left + (right - left) * (coast_ratio - 1.0) / F64(@longest - 1)).round_to(1)
}

fn Axes.y(self, surplus: F64) -> F64 { (middle - half_height * surplus / F64(@widest)).round_to(1) }

pub view Plot(found: Findings) {
  live axes = Axes.fitting(found.groups.flat_map(group => group.trials))

  <figure class="card">
    <svg viewBox="0 0 480 296" role="img" aria-label="Each miss, by its commission's fixed coast">
      <Rulings axes={@axes}/>
      for i, group in found.groups key i {
        <Series group={group} slope={found.coast?.size} axes={@axes}/>
      }
    </svg>
    <figcaption>
      <span class="solid">"● No lagoon"</span>
      <span class="hollow">"○ With a lagoon"</span>
    </figcaption>
  </figure>
}

view Rulings(axes: Axes) {
  for step in -2..=2 {
    surplus = axes.widest * step / 2
    y = axes.y(F64(surplus))
    <line class="ruling" class.level={step == 0} x1={left} x2={right} y1={y} y2={y}/>
    <text x={left - 8.0} y={y + 4.0} text-anchor="end">
      if step == 0 { "Equal" } else { "{words.sign(surplus)}{surplus.abs()}%" }
    </text>
  }
  for ratio in 1..=axes.longest {
    <text x={axes.x(F64(ratio))} y="270" text-anchor="middle">"{ratio}×"</text>
  }
  <text x="260" y="290" text-anchor="middle">
    "The commission's fixed coast (a round island's is 1×)"
  </text>
}

view Series(group: Group, slope: F64?, axes: Axes) {
  live ratios = group.trials.map(trial => trial.coast_ratio)

  <g class={if group.trials.any(trial => trial.has_lagoon) { "hollow" } else { "solid" }}>
    if slope is some(rise) and @ratios.min() is some(from) and @ratios.max() is some(to) {
      <line
        class="fit"
        x1={axes.x(from)}
        y1={axes.y(group.surplus + rise * (from - group.coast_ratio))}
        x2={axes.x(to)}
        y2={axes.y(group.surplus + rise * (to - group.coast_ratio))}
      />
    }
    for i, trial in group.trials key i {
      <circle cx={axes.x(trial.coast_ratio)} cy={axes.y(trial.surplus)} r="4.5"/>
    }
  </g>
}
