// How to play.
import widgets/dialog { Dialog }
import widgets/shortcuts
import ../commands
import ../rules/plan { siding_lengths }
import ../rules/stock { starting_rails }
import ../shelf { most_railways }

pub view Help(on.close) {
  <Dialog aria-label="How to play" on.close={on.close()}>
    <h2>"How to play"</h2>
    <p>
      "The port has {starting_rails} rails, and no more are coming. Each one has to ride out over "
      "those that were laid before it. Bring a line inside a town's ring, and the town sends its "
      "grain and grows."
    </p>
    <p>
      "A train may only enter single track once a place is reserved for it at the far end, which "
      "shows in its color. So long lines mean long waits. A siding lets trains pass, and takes "
      "{siding_lengths} rails."
    </p>
    <p>
      "To get a train out of the way, turn on its Call home switch on the board. It gives up its errand, "
      "turns at its reserved place, unloads in the yard, and stays there until you switch it off."
    </p>
    <p>
      "When the heap runs low, lift an old branch and use its rails again. Can you reach every town?"
    </p>
    <p>
      "Your railway is saved as you play. Railways lists up to {most_railways}, and there you can start "
      "another, copy one to try a second plan, or download one as a file."
    </p>
    <p>
      "Drag open ground or use the arrow keys to move the map. Scroll, pinch or press + and − to zoom."
    </p>
    <p>
      "To play by keyboard, Tab to the map. Enter then clicks in the ring at its middle. Zoom in for "
      "smaller steps."
    </p>
    <details><summary>"Other keys"</summary><shortcuts.Sheet commands={commands.keys()}/></details>
    <footer><button class="primary" autofocus on.click={on.close()}>"Close"</button></footer>
  </Dialog>
}
