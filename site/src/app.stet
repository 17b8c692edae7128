// A dashboard that shows which bell is early or late, and in which situation.
import site
import uploads
import widgets/toasts
import widgets/tooltips
import ./close_up { CloseUp }
import ./files
import ./filter_bar { FilterBar }
import ./grid { Grid }
import ./habit_list { HabitList }
import ./lean_charts { LeanCharts }
import ./masthead { Masthead }
import ./overview { Overview }
import ./session
import ./set_aside { SetAside }
import ./timeline { Timeline }

const config = site.Config { base: "./" }

view Page() {
  <uploads.DropZone
    class="page"
    on.keydown.escape={session.clear_filter()}
    on.files={files.open(value)}
  >
    <Masthead/>
    <main>
      <div class="heading">
        <hgroup>
          <h2>{session.opened.recording.title}</h2>
          <p>{session.opened.recording.note}</p>
        </hgroup>
        <Overview analysis={session.opened.analysis}/>
      </div>
      <div class="dashboard">
        <HabitList/>
        <div class="charts">
          <Grid/>
          <FilterBar/>
          <LeanCharts/>
          <Timeline/>
          <div class="details">
            <CloseUp/>
            <SetAside/>
          </div>
        </div>
      </div>
    </main>
    <toasts.ToastList/>
    <tooltips.Tooltips/>
  </uploads.DropZone>
}
