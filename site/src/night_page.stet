// A night of several touches, and the way from it to each one's dashboard and back.
import icons { Icon }
import ./changes_switch { ChangesSwitch }
import ./filter_bar
import ./filters { Filter }
import ./overview { NightLeftOut, NightOverview }
import ./practices
import ./ringer_list { RingerList }
import ./session
import ./suspect_list { SuspectList }
import ./touch_table { TouchTable }

// The id of the button that opened the touch, which has the focus again on the way back.
var opened_from: Text = ""

pub fn open_touch(at: Int, filter: Filter, from: Str) {
  practices.show_touch(at)
  session.set_filter(filter)
  @opened_from = from

  is_out_of_sight = filter != Filter {} and filter_bar.is_far_down()
  Window.scroll_to(if is_out_of_sight { "filter-bar" } else { "top" })
  Window.focus(if is_out_of_sight { "filter-bar" } else { "back" })
}

fn go_back() {
  practices.show_touch(none)
  Window.focus(@opened_from)
}

pub view NightPage() {
  <ChangesSwitch>
    <NightLeftOut night={practices.opened.night} scope={changes_switch.scope}/>
  </ChangesSwitch>
  <div class="heading">
    <hgroup>
      <h2>{practices.opened.title}</h2>
      <p>{practices.opened.note}</p>
    </hgroup>
    <NightOverview night={practices.opened.night} scope={changes_switch.scope}/>
  </div>
  <div class="night">
    <TouchTable/>
    <RingerList/>
    <SuspectList/>
  </div>
}

pub view BackButton() {
  <button class="small back" id="back" on.click={go_back()}>
    <Icon name={icons.arrow_left}/>"Back to the night"
  </button>
}
