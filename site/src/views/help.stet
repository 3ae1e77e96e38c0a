// The rules, and the keys.
import icons { Icon }
import widgets/dialog
import widgets/shortcuts
import ../commands
import ./toolbar { IconButton }

pub view Help() {
  var is_open = false

  <IconButton label="How to play" on.click={@is_open = true}>
    <Icon name={icons.circle_question_mark}/>
  </IconButton>
  if @is_open {
    <dialog.Dialog class="help" aria-label="How to play" on.close={@is_open = false}>
      <div class="heading">
        <h2>"How to play"</h2>
        <button on.click={@is_open = false}>"Close"</button>
      </div>
      <div class="halves">
        <div><Rules/><VoyageRules/></div>
        <div>
          <p>
            "With a keyboard, tab to your water, aim with the arrows, and hold Space to run the jet."
          </p>
          <shortcuts.Sheet commands={commands.all}/>
        </div>
      </div>
    </dialog.Dialog>
  }
}

view Rules() {
  <p>
    "Spray as much land as the model has, in the shape that's ordered. Sweep slowly for a wider "
    "strip, and dredge to take sand away."
  </p>
  <ul>
    <li>"Area is the count of dry cells. Shallows and lagoons are water."</li>
    <li>"The shape is checked first, and a refusal costs nothing."</li>
    <li>"Every speck is an island, and every pool a lagoon. Tiny ones are circled."</li>
    <li>"An anchor marks each bay that's deep enough to count."</li>
    <li>"Fair shares: no island is over three times the size of another."</li>
    <li>"No puddles: each lagoon is at least a twelfth the size of your land."</li>
    <li>"Come within 12% for a bronze seal, 6% for silver and 2% for gold."</li>
  </ul>
}

view VoyageRules() {
  <p>
    "A voyage is six commissions, the same for everyone, and there's a new one each day. Your first "
    "try at a leg earns 100 points, less 2 for each 1% that you miss by. A total of 456 makes you "
    "Mate, 528 Captain and 576 Admiral."
  </p>
}
