// A dashboard that shows which bell is early or late, and in which situation.
import site
import uploads
import widgets/toasts
import widgets/tooltips
import ./beat
import ./changes_switch { ChangesSwitch }
import ./close_up { CloseUp }
import ./files
import ./filter_bar { FilterBar }
import ./grid { Grid }
import ./habit_list { HabitList }
import ./lean_charts { LeanCharts }
import ./masthead { Masthead }
import ./night_page { BackButton, NightPage }
import ./overview { LeftOut, Overview }
import ./practices
import ./ringer_list
import ./session
import ./set_aside { SetAside }
import ./timeline { Timeline }
import ./touch_table

const config = site.Config { base: "./" }

// Filtering never moves the beat. Once the page has loaded, no handler, chart or task fits a beat
// or changes the open practice, apart from the buttons that choose one, and opening a file.
claim never uses beat.fit except [practices.prepare_first, masthead.Practices, files.open]
claim never uses practices.show except [masthead.Practices, files.open]

// Choosing a touch only shows a beat that was fitted already, and no filter can choose one.
claim never uses practices.show_touch except [
  masthead.Practices,
  files.open,
  touch_table.TouchTable,
  ringer_list.Line,
  night_page.go_back,
]

view Page() {
  <uploads.DropZone
    class="page"
    on.keydown.escape={session.clear_filter()}
    on.files={files.open(value)}
  >
    <Masthead/>
    <main>
      if practices.chosen_touch is some(at) { <Dashboard at={at}/> } else { <NightPage/> }
    </main>
    <toasts.ToastList/>
    <tooltips.Tooltips/>
  </uploads.DropZone>
}

view Dashboard(at: Int) {
  live is_lone = practices.opened.night.is_lone()
  live has_figures = changes_switch.scope.keeps_any(practices.analysis)

  if not @is_lone { <BackButton/> }
  <ChangesSwitch>
    <LeftOut analysis={practices.analysis} scope={changes_switch.scope}/>
  </ChangesSwitch>
  <div class="heading">
    <hgroup>
      if @is_lone {
        <h2>{practices.opened.title}</h2>
        <p>{practices.opened.note}</p>
      } else {
        <h2>{practices.opened.night.touches[at].recording.name}</h2>
        <p>"Touch {at + 1} of {practices.opened.night.touches.size} · {practices.opened.title}"</p>
      }
    </hgroup>
    <Overview analysis={practices.analysis} scope={changes_switch.scope}/>
  </div>
  <div class="dashboard">
    <HabitList/>
    <div class="charts">
      if @has_figures { <Grid/> }
      <FilterBar/>
      if @has_figures { <LeanCharts/> }
      <Timeline/>
      <div class="details">
        <CloseUp/>
        <SetAside/>
      </div>
    </div>
  </div>
}
