// The switch that leaves out the opening and closing rounds. No other file can change it, so it
// stays as it's set whatever else is chosen or cleared.
import ./scopes { Scope }

var is_on = false
pub live scope = if @is_on { Scope.changes_only } else { Scope.every_row }

// Its children say what's left out, and show only while it's on.
pub view ChangesSwitch(children: view()) {
  <div class="changes-switch">
    <label><input type="checkbox" role="switch" checked={edit @is_on}/>"Changes only"</label>
    <span class="left-out" role="status">
      if @is_on { children() }
    </span>
  </div>
}
