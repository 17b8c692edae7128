// A dashboard that shows which bell is early or late, and in which situation.
import site
import ./masthead { Masthead }
import ./overview { Overview }
import ./session

const config = site.Config { base: "./" }

view Page() {
  <div class="page">
    <Masthead/>
    <main>
      <div class="heading">
        <hgroup>
          <h2>{session.opened.recording.title}</h2>
          <p>{session.opened.recording.note}</p>
        </hgroup>
        <Overview analysis={session.opened.analysis}/>
      </div>
    </main>
  </div>
}
