// The screen on which the game is played.
import ./charts { Charts }
import ./commissions { Briefing, Terms }
import ./toolbar { Toolbar }

pub view Harbor() {
  <Briefing/>
  <Charts/>
  <div class="bench">
    <Terms/>
    <Toolbar/>
  </div>
}
