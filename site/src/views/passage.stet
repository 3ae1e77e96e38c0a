// How the voyage stands while a leg is played.
import icons { Icon }
import ../course
import ../game
import ../gangway
import ../rules/voyage { LegIndex, VoyageNumber, commission_of, leg_count, total_of }
import ../words
import ./commissions { Emblem }

pub view PassageBar(number: VoyageNumber, index: LegIndex) {
  <section class="passage" aria-label="Voyage">
    // This is at the far end from "Today's voyage", so that a double click doesn't go in and out.
    <button class="ghost" aria-label="Leave the voyage" on.click={await gangway.leave_voyage()}>
      <Icon name={icons.arrow_left}/>"Leave"
    </button>
    <p class="bearing">
      <strong>"Voyage {number.with_commas()}"</strong> " "
      <span>"Leg {index + 1} of {leg_count}"</span>
    </p>
    <ol class="route">
      for leg in 0..leg_count {
        commission = commission_of(number, leg)
        scored = course.legs_shown.get(leg)
        <li aria-current={if leg == index { "step" }} class.done={scored is not none}>
          <Emblem commission={commission} seal={scored?.score.seal()}/>
          {commission.title}
        </li>
      }
    </ol>
    <p class="tally">
      <strong>{words.points(total_of(course.legs_shown))}</strong>
      if course.passage?.to_beat is some(total) { " " <span class="dare">"{total} to beat"</span> }
    </p>
  </section>
}

// It stays after the score, so that the charts don't jump as the pour begins.
pub view Warning() {
  standing = game.leg_standing else return

  if words.warning(standing) is some(text) { <p class="alert warning" role="status">{text}</p> }
}
