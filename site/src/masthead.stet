// The page's title, and the choice of practice.
import ./samples { Sample }
import ./session

pub view Masthead() {
  <header class="masthead">
    <div class="rope" aria-hidden="true"><div class="sally"></div></div>
    <hgroup>
      <h1>"Where the Ringing Stumbles"</h1>
      <p>"Every strike, measured against the band’s own drifting beat."</p>
    </hgroup>
    <div class="practices" role="group" aria-label="Practice">
      for sample in Sample.all {
        <button aria-pressed={session.opened.sample == sample} on.click={session.open_sample(sample)}>
          {sample.title}
        </button>
      }
    </div>
  </header>
}
