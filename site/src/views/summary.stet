// A complete voyage: its rank, and how each leg went.
import icons { Icon }
import ../gangway
import ../rules/contours { coast_sketch }
import ../rules/grid { columns, rows }
import ../rules/order { Order }
import ../rules/voyage {
  Leg, LegIndex, Rank, Total, Voyage, VoyageNumber, chart_of, commission_of, full_points, leg_count,
}
import ../words
import ./dare { Dare }

pub view Summary(done: Voyage, to_beat: Total?) {
  var models = List<Text>()

  // A model takes a tenth of a second to make, so they come one at a time, after the rank.
  task sketch_models {
    for index in 0..leg_count {
      await next_draw()
      _ = await Window.next_frame()
      order = Order(chart_of(done.number, index), commission_of(done.number, index))
      @models.push(coast_sketch(order.model))
    }
  }

  <div class="summary">
    <Banner done={done} to_beat={to_beat}/>
    <ol class="legs">
      for index, leg in done.legs key index {
        <LegCard number={done.number} index={index} leg={leg} model={@models.get(index) else ""}/>
      }
    </ol>
    <div class="offers">
      <Dare
        class="primary"
        query="voyage={done.number}&beat={done.total()}"
        subject="this voyage, with your total to beat"
      />
      <button on.click={await gangway.open_another_voyage()}>
        <Icon name={icons.shuffle}/>"Another voyage"
      </button>
      <button class="ghost" on.click={await gangway.open_todays_voyage()}>
        <Icon name={icons.sailboat}/>"Today's voyage"
      </button>
      <button class="ghost" on.click={await gangway.leave_voyage()}>
        <Icon name={icons.arrow_left}/>"Leave the voyage"
      </button>
    </div>
  </div>
}

table stripes(rank: Rank) -> Int {
  :deckhand => 1
  :mate     => 2
  :captain  => 3
  :admiral  => 4
}

view Banner(done: Voyage, to_beat: Total?) {
  rank = done.rank() else return

  <header class="banner" tabindex="-1" autofocus>
    <div class="insignia" aria-hidden="true">
      <Icon name={icons.anchor}/>
      for stripe in 0..stripes(rank) { <span></span> }
    </div>
    <hgroup>
      <p>"Voyage {done.number.with_commas()}"</p>
      <h2>{rank.title}</h2>
    </hgroup>
    <div class="score">
      <p class="total">
        <strong>{words.points(done.total())}</strong> " of {leg_count * full_points}"
      </p>
      <p>{words.promotion(rank)}</p>
    </div>
    if to_beat is some(theirs) { <p class="dare">{words.outcome(done.total(), theirs)}</p> }
  </header>
}

view LegCard(number: VoyageNumber, index: LegIndex, leg: Leg, model: Str) {
  <li class="leg">
    <div class="pair">
      <Island class="model" name="The model" sketch={model}/>
      <Island class="built" name="Your land" sketch={leg.sketch}/>
    </div>
    <div class="account">
      <h3>"{index + 1}. {commission_of(number, index).title}"</h3>
      <p class="miss">{words.headline(leg.score)}</p>
      <p class="seal seal-{leg.score.seal()?.name else "none"}">
        {leg.score.seal()?.title else "No seal"}
      </p>
      <p class="points">
        {words.points(leg.points())}
        if leg.is_practice { <small>", as practice"</small> }
      </p>
    </div>
  </li>
}

// Each shows a whole chart, and both coasts are sketched alike, so the two can be compared.
view Island(name: Str, sketch: Str, ...svg) {
  <svg viewBox="0 0 {columns} {rows}" role="img" aria-label={name} ...>
    <path class="shelf" d={sketch}/>
    <path class="shallows" d={sketch}/>
    <path class="land" d={sketch}/>
    <text x="4" y={rows - 4}>{name}</text>
  </svg>
}
