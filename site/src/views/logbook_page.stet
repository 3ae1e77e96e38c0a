// The logbook's screen.
import ../course
import ../damage
import ../game
import ../journal
import ../rules/findings { Trial, findings }
import ../rules/score { Score, mean_miss }
import ../rules/voyage { VoyageNumber }
import ../words
import ./entries { Entries }
import ./habits { Habits }
import ./plot { Plot }
import ./voyages { Voyages }

pub view LogbookPage(on.open: VoyageNumber) {
  live trials = journal.book.entries.map(entry => Trial.of(entry))
  live found = findings(@trials)

  <div class="logbook">
    if damage.is_found {
      <p class="alert warning damaged">
        "Your saved logbook is damaged. What can't be read has been left out."
      </p>
    }
    if not @trials.is_empty() {
      <AverageMiss scores={journal.book.entries.map(entry => entry.score)}/>
    } else if course.voyages_shown.is_empty() {
      <p class="empty">
        "Nothing is logged yet. Finish a commission, and it will be entered here."
      </p>
    }
    <div class="findings">
      <Habits found={@found}/>
      <Plot found={@found}/>
    </div>
    if not course.voyages_shown.is_empty() {
      <div class="voyages"><Voyages voyages={course.voyages_shown} on.open={on.open(value)}/></div>
    }
    if not @trials.is_empty() { <div><Entries entries={journal.book.entries}/></div> }
  </div>
}

view AverageMiss(scores: List<Score>) {
  live short = scores.count(earned => earned.surplus() < 0)
  live over = scores.count(earned => earned.surplus() > 0)

  <hgroup>
    <h2>"You miss by {words.percent(mean_miss(scores))} on average"</h2>
    <p>
      "Of {scores.size.with_noun("commission", "commissions")}, {@short} fell short and {@over} ran over."
    </p>
  </hgroup>
}
