// The screen on which the game is played.
import icons { Icon }
import ../game
import ../words
import ./challenge { Challenge }
import ./charts { Charts }
import ./commissions { Briefing, Terms }
import ./result { Reckoning, Verdict }
import ./toolbar { Toolbar }

pub view Harbor() {
  <Briefing/>
  <Charts/>
  <div class="bench">
    <div aria-live="polite"><Report/></div>
    <div class="controls"><Controls/></div>
  </div>
}

view Report() {
  if game.is_pouring {
    <p class="pouring">"The shape is approved. Now, will the model fit?"</p>
  } else if game.score is some(score) {
    <Verdict score={score}/>
  } else {
    <Terms/>
    if game.objection is some(term) {
      <p class="refusal">{words.refusal(term, game.order.commission, game.inspection.found)}</p>
    } else {
      <p class="muted">"There's no gauge. Finish when the two look equal."</p>
    }
  }
}

view Controls() {
  if game.is_pouring {
    <button autofocus on.click={game.skip_pour()}>"Skip to the count"</button>
  } else if game.score is some(score) {
    <Reckoning score={score}/>
    <div class="onward">
      <button class="primary" autofocus on.click={game.choose(game.order.commission.next())}>
        "Next commission"
        <Icon name={icons.arrow_right}/>
      </button>
      <Challenge/>
    </div>
  } else {
    <Toolbar/>
    <button class="primary finish" on.click={game.finish()}>"Finish"</button>
  }
}
