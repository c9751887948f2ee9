// The forms on a centered scene, which set its running time and its hold for the open date.
import ../book
import ../minutes_field { MinutesField }
import ../rules/kept_casts { Refusal }
import ../rules/play { HoldMinutes, Scene, SceneMinutes, max_hold_minutes }
import ../wording { rushed_change }

// The scene is the play's, with its usual time.
pub view RunningTimeForm(scene: Scene) {
  var minutes: SceneMinutes? = book.date.shorter_times.get(scene.id)
  var problem: Text? = none

  // A hold or another scene's time may make the reason untrue.
  task forget_problem {
    restart on @minutes, book.production

    @problem = none
  }

  <TimingForm
    noun="time"
    label="Run this scene in"
    high={scene.minutes}
    saved={book.date.shorter_times.get(scene.id)}
    minutes={edit @minutes}
    value={edit @minutes}
    problem={@problem}
    on.save={@problem = book.set_running_time(scene.id, value).map(why => explain(why, scene))}
    on.remove={book.run_in_full(scene)}
  />
}

fn explain(why: Refusal, scene: Scene) -> Text {
  match why {
    :longer_than_play => "Enter whole minutes, from 1 to {scene.minutes}."
    :rushed(actor, rush) =>
      "That’s too short. {book.play.actor_name(actor)}’s {rushed_change(book.play.value, rush)}"
    :recasts => "That’s too short. Two of an actor’s usual roles would clash, and change the cast."
  }
}

pub view HoldForm(scene: Scene) {
  var minutes: HoldMinutes? = book.date.holds.get(scene.id)

  <TimingForm
    noun="hold"
    label="Hold after this scene"
    high={max_hold_minutes}
    saved={book.date.holds.get(scene.id)}
    minutes={edit @minutes}
    value={edit @minutes}
    on.save={book.set_hold(scene.id, value)}
    on.remove={book.set_hold(scene.id, none)}
  />
}

// `minutes` is what's been typed. The caller gives it as the field's `value` too, since a field
// refuses what its type doesn't allow, and can't be tied to a generic one.
view TimingForm<Minutes: Copy + Equal + Owned>(
  noun: Str,
  label: Str,
  high: Int,
  saved: Minutes?,
  edit minutes: Minutes?,
  problem: Str? = none,
  on.save: Minutes,
  on.remove,
  ...input,
) {
  // Undo, the list or another tab may change what's saved while this shows.
  task follow_saved {
    restart on saved

    @minutes = saved
  }

  fn remove() {
    on.remove()
    Window.focus("stage")
  }

  <form class="date-form" on.submit={if @minutes is some(it) { on.save(it) }}>
    <MinutesField
      label={label}
      low={1}
      high={high}
      problem={problem}
      required
      pattern=" *[0-9]+ *"
      ...
    />
    <button class="primary">
      if saved is none { "Set the {noun}" } else { "Change the {noun}" }
    </button>
    if saved is not none {
      <button type="button" class="ghost" on.click={remove()}>"Remove the {noun}"</button>
    }
    <small class="muted">"It’s for {book.date.place} alone."</small>
  </form>
}
