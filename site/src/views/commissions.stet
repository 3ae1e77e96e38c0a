// The commission in hand, its terms, and the others that can be taken up.
import icons { Icon }
import ../course
import ../game
import ../gangway
import ../journal
import ../pour_timer
import ../rules/commission { Commission }
import ../rules/score { Seal }
import ../words

pub view Briefing() {
  <div class="briefing">
    <hgroup>
      <h2>{game.order.commission.title} <span>", with as much land as the model"</span></h2>
      <p>{words.brief(game.order.commission)}</p>
    </hgroup>
    if course.passage is none {
      <div class="offers">
        <div class="choices" role="group" aria-label="Commissions">
          for commission in Commission.all { <Choice commission={commission}/> }
        </div>
        <button class="today" on.click={await gangway.open_todays_voyage()}>
          <Icon name={icons.sailboat}/>"Today's voyage"
        </button>
      </div>
    }
  </div>
}

view Choice(commission: Commission) {
  live is_current = commission == game.order.commission

  // A new seal would give the result away before the pour has shown it.
  live best: Seal? = if @is_current and pour_timer.is_running {
    none
  } else {
    journal.book.best_seal(commission)
  }

  live tip: Text = if @best is some(seal) {
    "{commission.title}: {seal.title}"
  } else {
    commission.title
  }

  <button
    class="plain"
    aria-label={commission.title}
    aria-pressed={@is_current}
    data-tip={@tip}
    on.click={game.choose(commission)}
  >
    <Emblem commission={commission} seal={@best}/>
  </button>
}

// The seal goes on the corner of whatever this is in.
pub view Emblem(commission: Commission, seal: Seal?) {
  <svg class="emblem" viewBox="0 0 24 24" aria-hidden="true"><path d={emblem(commission)}/></svg>
  if seal is some(earned) { <span class="earned seal-{earned.name}"></span> }
}

pub view Terms() {
  live has_land = game.inspection.found.area > 0

  <ul class="terms" aria-label="The board's terms">
    for term in game.order.commission.terms() {
      is_met = @has_land and not game.inspection.unmet.has(term)
      is_unmet = @has_land and not is_met
      <li class.met={is_met} class.unmet={is_unmet}>
        <span role="img" aria-label={if is_met { "Met" } else { "Not met" }}>
          <Icon
            name={
              if is_met {
                icons.circle_check
              } else if is_unmet {
                icons.circle_x
              } else {
                icons.circle_dashed
              }
            }
          />
        </span>
        {words.term_label(term, game.order.commission)}
        if is_unmet
            and words.count_found(term, game.order.commission, game.inspection.found)
              is some(count) {
          " (you have {count})"
        }
      </li>
    }
  </ul>
}

// Each is drawn with a thick, round pen.
table emblem(commission: Commission) -> Str {
  :crescent     => "M17 5.5 A8 8 0 1 0 17 18.5 A7 7 0 1 1 17 5.5"
  :ring         => "M12 4 a8 8 0 1 0 0.01 0"
  :three_islets => "M12 4.5 a1.6 1.6 0 1 0 0.01 0 M5.5 15 a1.6 1.6 0 1 0 0.01 0 M18.5 15.5 a1.6 1.6 0 1 0 0.01 0"
  :serpent      => "M18 5 C8 0 2 10 12 12 S16 24 6 19"
  :spectacles   => "M7 7 a5 5 0 1 0 0.01 0 M17 7 a5 5 0 1 0 0.01 0"
  :twins        => "M6 7 a1.6 4 0 1 0 0.01 0 M18 9 a1.6 4 0 1 0 0.01 0"
  :two_atolls   => "M6.5 2.5 a4 4 0 1 0 0.01 0 M17.5 13.5 a4 4 0 1 0 0.01 0"
  :trefoil      => "M12 10.5 L4 5 M12 10.5 L20 5 M12 10.5 V20.5"
  :compass_rose => "M12 3 L13 11 L21 12 L13 13 L12 21 L11 13 L3 12 L11 11 Z"
}
