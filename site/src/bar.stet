// A bar from the beat to the usual error, with a whisker across the middle half of the errors. It
// fills whichever positioned element it's put in.
import ./quartiles { Quartiles }
import ./scales { Scale, tone }

pub view Bar(errors: Quartiles, scale: Scale) {
  <span
    class="bar {tone(errors.median).name}"
    style.left="{scale.across(min(errors.median, 0))}%"
    style.right="{100.0 - scale.across(max(errors.median, 0))}%"
  ></span>
  <span
    class="whisker"
    style.left="{scale.across(errors.low)}%"
    style.right="{100.0 - scale.across(errors.high)}%"
  ></span>
}
