// The prompt book: the saved production, and the tour date that's open.
import storage
import extra/undo
import widgets/toasts
import ./rules/chain { Choice }
import ./rules/kept_casts { Refusal }
import ./rules/play { ActorId, HoldMinutes, Holds, Play, Scene, SceneId, SceneMinutes }
import ./rules/production { DateId, Production, TourDate }
import ./rules/sample
import ./rules/saving
import ./rules/tidying { tidy }
import ./rules/timing { save_holds, save_running_time }

// A step in the history has the date that was open, so that Undo shows what it has changed.
data Snapshot { production: Production, date_id: DateId }

var history = undo.History<Snapshot>.new(max_steps: 200)

// Earlier builds saved here. This one only reads it, and only until its own first save.
live earlier = storage.slot("production", sample.goat_tour(), from_text: saving.parse)

// Only the area :unsent outlasts a killed browser. Undo would erase what another tab has saved, so
// the history ends there.
live store = storage.slot(
  "production",
  @earlier.value,
  from_text: saving.parse,
  area: :unsent,
  on.outside_change: @history.clear(),
)

// Each of the browser's tabs can have a different date open.
live opened = storage.slot<Int?>("date", none, area: :session)

pub live production = @store.value
pub live play = Frozen.of(@production.play)
pub live date_ids = @production.dates_in_order()
pub live date_id = @date_ids.first_where(id => Int(id) == @opened.value) else @date_ids[0]
pub live date = @production.dates[@date_id]
pub live chain = @date.chain(@play)

// The play with the open date's holds and running times. That date's times and clashes come from
// this one.
pub live night = @chain.cast.play

pub live is_unreadable = @store.is_unreadable or (@store.found is none and @earlier.is_unreadable)
pub live has_earlier_copy = @earlier.found is not none
pub live can_undo = @history.can_undo()
pub live can_redo = @history.can_redo()

pub fn open_date(id: DateId) { @opened.set(Int(id)) }

// A tab that was frozen may have missed another's saves, and a press that's meant for the old
// production could erase them. If so, this shows the new one, says so, and returns false.
pub fn check_is_current() -> Bool {
  shown = copy @production
  @store.read_again()
  if @production == shown { return true }
  toasts.show(
    "Another tab has changed the play, so that wasn’t done. This one has now caught up.",
    kind: :warning,
  )
  false
}

pub fn change(make_change: pure fn(edit Production)) {
  if not check_is_current() { return }
  before = snapshot()
  @store.change(it => {
    make_change(edit it)
    tidy(edit it)
  })

  if @production != before.production { @history.record(before) }
}

fn change_date(make_change: pure fn(edit TourDate)) {
  id = @date_id
  change(it => if edit it.dates.get(id) is some(date) { make_change(edit date) })
}

pub fn set_absent(actor: ActorId, is_absent: Bool) {
  shown = copy @play
  change_date(date => date.set_absent(shown, actor, is_absent))
}

// This takes the choices unchecked, since the chain leaves out any that don't fit.
pub fn set_choices(choices: List<Choice>) { change_date(date => date.set_choices(choices)) }

// With no minutes, this removes the hold.
pub fn set_hold(scene: SceneId, minutes: HoldMinutes?) {
  var holds = copy @date.holds
  match minutes {
    some(length) => holds[scene] = length
    none => _ = holds.swap_remove(scene)
  }

  id = @date_id
  change(it => save_holds(edit it, id, holds))
}

// This also starts the chain over, in the same step of Undo.
pub fn hold_the_show(holds: Holds) {
  id = @date_id
  change(it => {
    save_holds(edit it, id, holds)
    if edit it.dates.get(id) is some(date) { date.set_choices([]) }
  })
}

// Returns the reason if the time can't be used.
pub fn set_running_time(scene: SceneId, minutes: SceneMinutes) -> Refusal? {
  if not check_is_current() { return none }
  position = @play.scenes.find_where(it => it.id == scene) else panic("the scene is on the screen")
  var next = copy @production
  refusal = save_running_time(edit next, @date_id, position, minutes)
  if refusal is none { change(it => it = copy next) }
  refusal
}

// The scene is the play's, and its own time is never refused.
pub fn run_in_full(scene: Scene) { _ = set_running_time(scene.id, scene.minutes) }

pub fn undo_change() {
  if not check_is_current() { return }
  var state = snapshot()
  if @history.undo(edit state) { restore(state) }
}

pub fn redo_change() {
  if not check_is_current() { return }
  var state = snapshot()
  if @history.redo(edit state) { restore(state) }
}

fn snapshot() -> Snapshot { Snapshot { production: @production, date_id: @date_id } }

fn restore(state: Snapshot) {
  @store.set(state.production)
  open_date(state.date_id)
}
