// The open date's holds and shortened scenes, as they're listed beside the chain.
import icons { Icon }
import ../book
import ./clock { hold_times, show_ends }
import ./links { SceneLink }

// The end of the show is given once, under whichever list is the last.
pub view TimingLists() {
  is_shortened = not book.date.shorter_times.is_empty()

  if not book.date.holds.is_empty() {
    summary = if is_shortened { total_held() } else { "{total_held()} {show_ends()}" }
    <TimingList class="holds" title="Holds" summary={summary}><HoldRows/></TimingList>
  }
  if is_shortened {
    <TimingList class="shortened" title="Shortened scenes" summary={show_ends()}>
      <ShortenedRows/>
    </TimingList>
  }
}

fn total_held() -> Text {
  "{book.night.scenes.sum(scene => book.night.hold_after(scene.id))} min in all."
}

view HoldRows() {
  for position, scene in book.night.scenes {
    minutes = book.night.holds.get(scene.id) else continue
    <Row noun="hold" which="after {scene.title}" on.remove={book.set_hold(scene.id, none)}>
      "{minutes} min after " <SceneLink scene={scene}/>
      " "
      <small class="muted">{hold_times(position)}</small>
    </Row>
  }
}

view ShortenedRows() {
  for scene in book.play.scenes {
    minutes = book.date.shorter_times.get(scene.id) else continue
    <Row noun="shorter time" which="for {scene.title}" on.remove={book.run_in_full(scene)}>
      <SceneLink scene={scene}/> ": {minutes} min, usually {scene.minutes}"
    </Row>
  }
}

view TimingList(title: Str, summary: Str, children: view(), ...section) {
  <section class="date-list" aria-label={title} ...>
    <h3 class="eyebrow">{title}</h3>
    <ul>children()</ul>
    <p>{summary}</p>
  </section>
}

view Row(noun: Str, which: Str, on.remove, children: view()) {
  fn remove() {
    on.remove()
    Window.focus("ledger")
  }

  <li>
    <div>children()</div>
    <button
      class="ghost icon small"
      aria-label="Remove the {noun} {which}"
      data-tip="Remove this {noun}"
      on.click={remove()}
    >
      <Icon name={icons.trash_2}/>
    </button>
  </li>
}
