// Explains the ringing, the beat and the file format.
import icons { Icon }
import widgets/dialog
import ./analysis { stumble_ms }
import ./habits { fewest_strikes, least_lean_ms }

pub view HelpButton() {
  var is_open = false

  <button on.click={@is_open = true}><Icon name={icons.info}/>"How it works"</button>
  if @is_open { <Help on.close={@is_open = false}/> }
}

view Help(on.close) {
  <dialog.Dialog class="help" aria-label="How it works" on.close={on.close()}>
    <header>
      <h2>"How it works"</h2>
      <button class="ghost icon" aria-label="Close" on.click={on.close()}>
        <Icon name={icons.x}/>
      </button>
    </header>
    <h3>"The ringing"</h3>
    <p>
      "Tower bells ring in changing orders called rows. The rows alternate between two pulls of the rope, "
      "handstroke and backstroke. They should sound evenly spaced, with a pause of about one beat before each handstroke row."
    </p>
    <h3>"The beat"</h3>
    <p>
      "There’s no metronome. Each row’s beat sits where most of its bells struck, at a pace that’s steadied by the rows on either side. "
      "So a band can speed up together without blame, as “The runaway” does, or ring one stroke quicker than the other. "
      "A ringer who’s usually early or late doesn’t pull the beat along, so long as more than half of the bells keep to it. "
      "A strike that’s more than {stumble_ms} ms from the beat is a stumble. "
      "The beat is fitted once, to every complete row, and filtering never moves it."
    </p>
    <h3>"The habits"</h3>
    <p>
      "Each ringer is tried at every stroke, in every position and after every bell. "
      "A habit needs {fewest_strikes} strikes, a usual error of {least_lean_ms} ms, and three strikes in four on the same side. "
      "It also has to stand out from that ringer’s ordinary scatter."
    </p>
    <h3>"Your own ringing"</h3>
    <p>
      "The four practices here are made up. To look at another, open or drop a CSV file with a line for each strike. "
      "Odd rows are handstrokes, and the ringer may be left out. The file stays on your device."
    </p>
    <pre>"row,bell,time_ms,ringer\n1,1,0,Maud\n1,2,214,Tom\n1,3,409,Priya\n1,4,622,Arthur"</pre>
  </dialog.Dialog>
}
