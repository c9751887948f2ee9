// The open date's holds: the form on a centered scene, and the list beside the chain.
import icons { Icon }
import ../book
import ../minutes_field { MinutesField }
import ../rules/play { HoldMinutes, Scene, max_hold_minutes }
import ./clock { hold_times, show_ends }
import ./links { SceneLink }

pub view HoldForm(scene: Scene) {
  live saved = book.date.holds.get(scene.id)
  var minutes: HoldMinutes? = book.date.holds.get(scene.id)

  // Undo, the list or another tab may change the hold while this shows.
  task follow_saved {
    restart on @saved

    @minutes = @saved
  }

  fn remove() {
    book.set_hold(scene.id, none)
    Window.focus("stage")
  }

  <form class="date-form" on.submit={if @minutes is some(it) { book.set_hold(scene.id, it) }}>
    <MinutesField
      label="Hold after this scene"
      low={1}
      high={max_hold_minutes}
      required
      pattern=" *[0-9]+ *"
      value={edit @minutes}
    />
    <button class="primary">
      if @saved is none { "Set the hold" } else { "Change the hold" }
    </button>
    if @saved is not none {
      <button type="button" class="ghost" on.click={remove()}>"Remove the hold"</button>
    }
    <small class="muted">"It’s for {book.date.place} alone."</small>
  </form>
}

pub view HoldList() {
  if book.date.holds.is_empty() { return }

  total = book.night.scenes.sum(scene => book.night.hold_after(scene.id))

  <section class="date-list holds" aria-label="Holds">
    <h3 class="eyebrow">"Holds"</h3>
    <ul>
      for position, scene in book.night.scenes {
        minutes = book.night.holds.get(scene.id) else continue
        <li>
          <div>
            "{minutes} min after " <SceneLink scene={scene}/>
            " "
            <small class="muted">{hold_times(position)}</small>
          </div>
          <button
            class="ghost icon small"
            aria-label="Remove the hold after {scene.title}"
            data-tip="Remove this hold"
            on.click={
              book.set_hold(scene.id, none)
              Window.focus("ledger")
            }
          >
            <Icon name={icons.trash_2}/>
          </button>
        </li>
      }
    </ul>
    <p>
      "{total} min in all."
      // Otherwise the list of shortened scenes, which comes next, gives it.
      if book.date.shorter_times.is_empty() { " {show_ends()}" }
    </p>
  </section>
}
