// The verdict on land that has been scored, and the count behind it.
import icons { Icon }
import ../course
import ../game
import ../rules/logbook { Standing }
import ../rules/score { Score, Seal }
import ../words

pub view Verdict(score: Score, standing: Standing) {
  <div class="verdict">
    <WaxSeal seal={score.seal()}/>
    <div>
      <h3>{words.headline(score)}</h3>
      <p>{words.award(score.seal())}</p>
      if course.leg is not none {
        <p class="earnings">{words.earnings(standing, score)}</p>
      } else if standing != :first_try {
        <p class="practice muted">{words.free_practice}</p>
      }
    </div>
  </div>
}

view WaxSeal(seal: Seal?) {
  <div class="wax seal-{seal?.name else "none"}">
    <Icon name={if seal is none { icons.waves } else { icons.anchor }}/>
  </div>
}

pub view Reckoning(score: Score) {
  live lagoon_area = game.inspection.found.lagoons.sum(lagoon => lagoon.size)

  <dl class="reckoning">
    <Figure name="Model" cells={score.model_area}/>
    <Figure name="Your land" cells={score.built_area}/>
    if score.surplus() > 0 {
      <Figure class="miss" name="Surplus" cells={score.surplus()}/>
    }
    if score.surplus() < 0 {
      <Figure class="miss" name="Shortage" cells={-score.surplus()}/>
    }
    if @lagoon_area > 0 {
      <Figure class="muted" name="Lagoon, not counted" cells={@lagoon_area}/>
    }
  </dl>
}

view Figure(name: Str, cells: Int, ...div) {
  <div ...>
    <dt>{name}</dt>
    <dd>
      {cells.with_commas()} <small>
        if cells == 1 { " cell" } else { " cells" }
      </small>
    </dd>
  </div>
}
