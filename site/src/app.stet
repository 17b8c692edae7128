// A dashboard that shows which bell is early or late, and in which situation.
import site
import uploads
import widgets/toasts
import ./files
import ./masthead { Masthead }
import ./overview { Overview }
import ./session

const config = site.Config { base: "./" }

view Page() {
  <uploads.DropZone class="page" on.files={files.open(value)}>
    <Masthead/>
    <main>
      <div class="heading">
        <hgroup>
          <h2>{session.opened.recording.title}</h2>
          <p>{session.opened.recording.note}</p>
        </hgroup>
        <Overview analysis={session.opened.analysis}/>
      </div>
    </main>
    <toasts.ToastList/>
  </uploads.DropZone>
}
