// Explains the ringing, the beat and the file format.
import icons { Icon }
import widgets/dialog
import ./analysis { stumble_ms }
import ./nights { most_touches }
import ./summaries { fewest_strikes, least_lean_ms }

pub view HelpButton() {
  var is_open = false

  <button on.click={@is_open = true}><Icon name={icons.info}/>"How it works"</button>
  if @is_open { <Help on.close={@is_open = false}/> }
}

view Help(on.close) {
  <dialog.Dialog class="help" aria-label="How it works" on.close={on.close()}>
    <header>
      <h2>"How it works"</h2>
      <button class="ghost icon" aria-label="Close" on.click={on.close()}>
        <Icon name={icons.x}/>
      </button>
    </header>
    <h3>"The ringing"</h3>
    <p>
      "Tower bells ring in changing orders called rows. The rows alternate between two pulls of the rope, "
      "handstroke and backstroke. They should sound evenly spaced, with a pause of about one beat before each handstroke row."
    </p>
    <h3>"The beat"</h3>
    <p>
      "There’s no metronome. Each row’s beat sits where most of its bells struck, at a pace that’s steadied by the rows on either side. "
      "So a band can speed up together without blame, as “The runaway” does, or ring one stroke quicker than the other. "
      "A ringer who’s usually early or late doesn’t pull the beat along, so long as more than half of the bells keep to it. "
      "Nor does a fault that everyone has in one place, such as leading early, so long as most places keep to it. "
      "A strike that’s more than {stumble_ms} ms from the beat is a stumble. "
      "The beat is fitted once, to every complete row, and filtering never moves it."
    </p>
    <h3>"The habits"</h3>
    <p>
      "Each ringer is tried at every stroke, in every position and after every bell. "
      "A habit needs {fewest_strikes} strikes, a usual error of {least_lean_ms} ms, and three strikes in four on the same side. "
      "It also has to stand out from that ringer’s ordinary scatter."
    </p>
    <h3>"Changes only"</h3>
    <p>
      "A touch starts and ends in rounds, with the bells in rising order of number, and those can hide how people strike in the changes. "
      "The “Changes only” switch leaves out every row before the first complete row that isn’t rounds, and after the last. "
      "Rounds in between stay in, and two bells that cross by mistake count as a change. "
      "The habits, charts and figures then describe just the changes, for a touch and for the night, and a touch with no changes is left out whole. "
      "The timeline and the close-up show the other rows faded. The beat and the pause still come from every complete row, and Download gives every row."
    </p>
    <h3>"Your own ringing"</h3>
    <p>
      "The practices here are made up. To look at another, open or drop a CSV file with a line for each strike. "
      "Odd rows are handstrokes, and the ringer may be left out. The file stays on your device."
    </p>
    <pre>"row,bell,time_ms,ringer\n1,1,0,Maud\n1,2,214,Tom\n1,3,409,Priya\n1,4,622,Arthur"</pre>
    <h3>"A whole night"</h3>
    <p>
      "A night is up to {most_touches} touches. Open several files together, or give one file a “touch” heading. "
      "Each touch has its own row numbers, clock, band and ringers, and is judged just as it would be alone. "
      "Keep the same number for each bell all night, and the same name for each ringer."
    </p>
    <pre>
      "touch,row,bell,time_ms,ringer\n"
      "First,1,1,0,Maud\nFirst,1,2,214,Tom\nFirst,1,3,409,Priya\nFirst,1,4,622,Arthur\n"
      "Second,1,1,0,Tom\nSecond,1,2,205,Maud\nSecond,1,3,418,Priya\nSecond,1,4,611,Arthur"
    </pre>
    <p>
      "A ringer’s habit of the night comes from all of their strikes, on any bell, with places counted from the lead. "
      "Choose a ringer to see it touch by touch. Download saves the whole night as one file."
    </p>
    <h3>"The ringer or the bell?"</h3>
    <p>
      "An odd-struck bell is early or late at one stroke, whoever rings it. "
      "A bell is suspect at a stroke if at least two ringers had {fewest_strikes} strikes on it there, and every such ringer was usually {least_lean_ms} ms or more out on the same side, three times in four. "
      "A habit is marked “may be the bell” if at least half of its strikes were on a bell and stroke that’s suspect on that side. "
      "Ringers who share a fault can make a true bell suspect, so try a steady ringer on it."
    </p>
  </dialog.Dialog>
}
