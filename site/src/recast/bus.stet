// The tour bus, with a window for each actor. Pressing one takes them off the bus, or puts them
// back.
import avatar { Avatar }
import ../book

pub view Bus() {
  <div class="road">
    <div class="bus" role="group" aria-label="Who is on the bus">
      <div class="windows">
        for id, actor in book.play.actors key id {
          is_aboard = not book.date.absent.has(id)
          <button
            class="plain seat"
            aria-pressed={is_aboard}
            aria-label="{actor.name} is on the bus"
            on.click={book.set_absent(id, is_aboard)}
          >
            <span class="window"><Avatar name={actor.name} aria-hidden="true"/></span>
            <span class="name">{actor.name}</span>
          </button>
        }
      </div>
      <p>"Tap whoever missed the bus"</p>
    </div>
  </div>
}
