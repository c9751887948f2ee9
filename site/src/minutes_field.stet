// A field for whole minutes, with its hint and its refusals.
import page

// `low` and `high` are the limits of the value's type. The browser's own message would say only
// "This isn't valid." `problem` is why the form has refused a value that the type allows.
pub view MinutesField(label: Str, low: Int, high: Int, problem: Str? = none, ...input) {
  var id = page.uuid()
  var is_refused = false

  <div class="minutes">
    <label>
      {label}
      <input
        id="minutes-{@id}"
        inputmode="numeric"
        aria-describedby="hint-{@id}"
        ...
        on.input={@is_refused = false}
        on.invalid.prevent={
          @is_refused = true
          Window.focus("minutes-{@id}")
        }
      />
    </label>
    <small id="hint-{@id}" class="muted">
      if @is_refused {
        <b class="danger" role="alert">"Enter whole minutes, from {low} to {high}."</b>
      } else if problem is some(why) {
        <b class="danger" role="alert">{why}</b>
      } else {
        "Whole minutes, from {low} to {high}."
      }
    </small>
  </div>
}
