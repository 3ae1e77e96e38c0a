// A complete voyage.
import ../gangway
import ../rules/voyage { Voyage }
import ../words

pub view Summary(done: Voyage) {
  <hgroup class="summary">
    <p>"Voyage {done.number.with_commas()}"</p>
    if done.rank() is some(rank) { <h2>{rank.title}</h2> }
    <p>{words.points(done.total())}</p>
  </hgroup>
  <button class="ghost" on.click={await gangway.leave_voyage()}>"Leave the voyage"</button>
}
