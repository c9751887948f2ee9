// The open date's shorter times: the form on a centered scene, and the list beside the chain.
import icons { Icon }
import ../book
import ../minutes_field { MinutesField }
import ../rules/kept_casts { Refusal }
import ../rules/play { Scene, SceneMinutes }
import ../wording { rushed_change }
import ./clock { show_ends }
import ./links { SceneLink }

// The scene is the play's, with its usual time.
pub view RunningTimeForm(scene: Scene) {
  live saved = book.date.shorter_times.get(scene.id)
  var minutes: SceneMinutes? = book.date.shorter_times.get(scene.id)
  var problem: Text? = none

  // Undo, the list or another tab may change the time while this shows.
  task follow_saved {
    restart on @saved

    @minutes = @saved
  }

  // A hold or another scene's time may make the reason untrue.
  task forget_problem {
    restart on @minutes, book.production

    @problem = none
  }

  fn save() {
    length = @minutes else return
    @problem = book.set_running_time(scene.id, length).map(why => explain(why, scene))
  }

  fn remove() {
    book.run_in_full(scene)
    Window.focus("stage")
  }

  <form class="date-form" on.submit={save()}>
    <MinutesField
      label="Run this scene in"
      low={1}
      high={scene.minutes}
      problem={@problem}
      required
      pattern=" *[0-9]+ *"
      value={edit @minutes}
    />
    <button class="primary">
      if @saved is none { "Set the time" } else { "Change the time" }
    </button>
    if @saved is not none {
      <button type="button" class="ghost" on.click={remove()}>"Remove the time"</button>
    }
    <small class="muted">"It’s for {book.date.place} alone."</small>
  </form>
}

fn explain(why: Refusal, scene: Scene) -> Text {
  match why {
    :longer_than_play => "Enter whole minutes, from 1 to {scene.minutes}."
    :rushed(actor, rush) =>
      "That’s too short. {book.play.actor_name(actor)}’s {rushed_change(book.play.value, rush)}"
    :recasts => "That’s too short. Two of an actor’s usual roles would clash, and change the cast."
  }
}

pub view ShortenedList() {
  if book.date.shorter_times.is_empty() { return }

  <section class="date-list shortened" aria-label="Shortened scenes">
    <h3 class="eyebrow">"Shortened scenes"</h3>
    <ul>
      for scene in book.play.scenes {
        minutes = book.date.shorter_times.get(scene.id) else continue
        <li>
          <div><SceneLink scene={scene}/> ": {minutes} min, usually {scene.minutes}"</div>
          <button
            class="ghost icon small"
            aria-label="Remove the shorter time for {scene.title}"
            data-tip="Remove this shorter time"
            on.click={
              book.run_in_full(scene)
              Window.focus("ledger")
            }
          >
            <Icon name={icons.trash_2}/>
          </button>
        </li>
      }
    </ul>
    <p>{show_ends()}</p>
  </section>
}
