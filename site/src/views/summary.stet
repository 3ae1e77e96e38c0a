// A complete voyage.
import ../rules/voyage { Voyage }
import ../words

pub view Summary(done: Voyage) {
  <hgroup class="summary">
    <p>"Voyage {done.number.with_commas()}"</p>
    if done.rank() is some(rank) { <h2>{rank.title}</h2> }
    <p>{words.points(done.total())}</p>
  </hgroup>
}
