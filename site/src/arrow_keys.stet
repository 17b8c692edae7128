// Lets the keyboard reach the tooltip of every shape in a chart. Tab stops at just the first, and
// the arrow keys go along the rest.
import widgets/list_keys

// One of a chart's `count` shapes, counting from 0.
pub data Stop { chart: Literal, nth: Size, count: Size } where nth < count

pub fn Stop.id(self) -> HtmlName { "{@chart}-{@nth}" }

pub fn Stop.tabindex(self) -> Int {
  if @nth == 0 { 0 } else { -1 }
}

pub fn Stop.move_focus(self, event: KeyEvent) {
  move = list_keys.move_for(event.key, :row) else return
  nth = list_keys.item_after(move, @nth, @count, :stop, _ => true) else return
  event.prevent_default()
  Window.focus(Stop { ..self, nth }.id())
}
