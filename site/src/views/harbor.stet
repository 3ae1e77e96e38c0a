// The screen on which the game is played.
import icons { Icon }
import ../course
import ../game
import ../journal
import ../pour_timer
import ../words
import ./charts { Charts }
import ./commissions { Briefing, Terms }
import ./dare { Dare }
import ./passage { PassageBar, Warning }
import ./result { Reckoning, Verdict }
import ./summary { Summary }
import ./toolbar { Toolbar }

pub view Harbor() {
  if course.passage?.stage is some(:summary(done)) {
    <Summary key={done.number} done={done} to_beat={course.passage?.to_beat}/>
  } else {
    <Job/>
  }
}

view Job() {
  if course.leg is some((number, index)) { <PassageBar number={number} index={index}/> }
  <Briefing/>
  <Warning/>
  <Charts/>
  <div class="bench">
    <div aria-live="polite"><Report/></div>
    <div class="controls"><Controls/></div>
  </div>
}

view Report() {
  if pour_timer.is_running {
    <p class="pouring">"The shape is approved. Now, will the model fit?"</p>
  } else if game.outcome is some(outcome) {
    <Verdict score={outcome.score} standing={outcome.standing}/>
  } else {
    <Terms/>
    if game.objection is some(term) {
      <p class="refusal">{words.refusal(term, game.order.commission, game.inspection.found)}</p>
    } else {
      <p class="muted">"There's no gauge. Finish when the two look equal."</p>
    }
  }
}

view Controls() {
  if pour_timer.is_running {
    <button autofocus on.click={pour_timer.skip()}>"Skip to the count"</button>
  } else if game.outcome is some(outcome) {
    <Reckoning score={outcome.score}/>
    <div class="onward"><Onward/></div>
  } else {
    <Toolbar/>
    <button class="primary finish" on.click={game.finish()}>"Finish"</button>
  }
}

view Onward() {
  if course.leg is some((number, _)) {
    <button class="primary" autofocus on.click={game.sail_on()}>
      if journal.book.stage(number) is :leg(_) { "Next leg" } else { "See the summary" }
      <Icon name={icons.arrow_right}/>
    </button>
  } else {
    <button class="primary" autofocus on.click={game.choose(game.order.commission.next())}>
      "Next commission"
      <Icon name={icons.arrow_right}/>
    </button>
    <Dare
      class="ghost"
      query="chart={game.order.number}&shape={game.order.commission.name}"
      subject="this chart and commission"
    />
  }
}
