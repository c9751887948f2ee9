// The whole night drawn to scale, with a lane for each actor and each empty role.
import widgets/floating
import widgets/tooltips
import ../book
import ../rules/play { ActorId, RoleId }
import ../rules/track { Appearance, appearances_of, change_before, track_of }
import ./center
import ./clock { hold_times }
import ./links { ActorLink }

pub view Timeline() {
  cast = book.chain.cast

  <section class="timeline">
    <header>
      <h2>"The night, minute by minute"</h2>
      <ul class="key">
        <li><i class="block"></i>"Usual role"</li>
        <li><i class="block new"></i>"Covering"</li>
        <li><i class="block vacant"></i>"Empty"</li>
        <li><i class="change"></i>"Costume change"</li>
        if not book.night.holds.is_empty() { <li><i class="hold"></i>"Hold"</li> }
      </ul>
    </header>
    <div class="scroller">
      <div class="lanes" style.min-width="max(73rem, {chart_width()}rem)">
        <SceneHeadings/>
        for role in cast.empty_roles() key role { <EmptyLane role={role}/> }
        for actor in book.night.actors.keys() if not cast.absent.has(actor) {
          <ActorLane actor={actor}/>
        }
      </div>
    </div>
  </section>
}

view SceneHeadings() {
  <div class="lane headings">
    <span class="who"></span>
    <div class="track">
      for position, scene in book.night.scenes {
        starts = book.night.start_of(position)
        // A tooltip would be hidden whenever Tab scrolls the chart.
        <tooltips.HoverCard
          class="slot"
          popup_class="scene-tip"
          placement={floating.Placement { side: :top }}
          delay={300ms}
          style.left="{percent(starts)}%"
          style.width="{percent(scene.minutes)}%"
        >
          view label() {
            <button class="plain heading" on.click={center.visit(:scene(scene.id))}>
              <small>{book.date.clock(starts)}</small>
              " "
              <span>{scene.title}</span>
            </button>
          }
          "{scene.title}, {scene.minutes} min"
        </tooltips.HoverCard>
        if book.night.holds.get(scene.id) is some(minutes) {
          <i
            class="hold"
            role="img"
            aria-label="Hold after {scene.title}"
            tabindex="0"
            data-tip="Hold of {minutes} min after {scene.title}, {hold_times(position)}"
            style.left="{percent(book.night.end_of(position))}%"
            style.width="{percent(minutes)}%"
          >
            if minutes >= 5 { "Hold" }
          </i>
        }
      }
    </div>
  </div>
}

view EmptyLane(role: RoleId) {
  <div class="lane" role="group" aria-label="Nobody for {book.night.role_name(role)}">
    <span class="who danger">"Nobody"</span>
    <Track appearances={appearances_of(book.night.value, role)}/>
  </div>
}

view ActorLane(actor: ActorId) {
  <div class="lane" role="group" aria-label="{book.night.actor_name(actor)}’s night">
    <span class="who"><ActorLink id={actor}/></span>
    <Track appearances={track_of(book.chain.cast, actor)}/>
  </div>
}

view Track(appearances: [Appearance]) {
  track = joined(appearances)

  <div class="track">
    <SceneLines/>
    for at, it in track key it.scene {
      if change_before(book.night.value, track, at) is some(change) {
        <i
          class="change"
          role="img"
          aria-label="Change to {book.night.outfit_name(change.to)}"
          tabindex="0"
          data-tip="The change needs {change.needs} min, and has {change.has}."
          style.left="{percent(it.starts - change.needs)}%"
          style.width="{percent(change.needs)}%"
        ></i>
      }
      <Block it={it}/>
    }
  </div>
}

view SceneLines() {
  for position, scene in book.night.scenes {
    <i
      class="scene-line"
      class.interval={scene.roles.is_empty()}
      style.left="{percent(book.night.start_of(position))}%"
      style.width="{percent(scene.minutes)}%"
    ></i>
    if book.night.holds.get(scene.id) is some(minutes) {
      <i
        class="hold"
        style.left="{percent(book.night.end_of(position))}%"
        style.width="{percent(minutes)}%"
      ></i>
    }
  }
}

view Block(it: Appearance) {
  outfit = book.night.outfit_name(it.outfit(book.night.value))

  <button
    class="plain block"
    class.vacant={not book.chain.cast.players.has(it.role)}
    class.new={book.chain.cast.is_covered(it.role)}
    class.centered={center.subject == some(:role(it.role))}
    data-tip="{outfit}, {book.date.clock(it.starts)}–{book.date.clock(it.ends)}"
    style.left="{percent(it.starts)}%"
    style.width="{percent(it.ends - it.starts)}%"
    on.click={center.visit(:role(it.role))}
  >
    <span>{book.night.role_name(it.role)}</span>
  </button>
}

// A role that stays on from one scene to the next in one costume is drawn as one block, which has
// more room for its name.
fn joined(track: [Appearance]) -> List<Appearance> {
  play = book.night.value
  var runs = List<Appearance>()
  for it in track {
    if edit runs.last() is some(run)
        and run.ends == it.starts
        and not play.needs_change(run.outfit(play), it.outfit(play)) {
      run.ends = it.ends
    } else {
      runs.push(it)
    }
  }

  runs
}

// A small drawing of an actor's night, with a role that they might cover laid over it.
pub view Overlay(actor: ActorId, role: RoleId, given_up: [RoleId]) {
  <div
    class="overlay"
    role="img"
    aria-label="{book.night.role_name(role)} against {book.night.actor_name(actor)}’s night"
    tabindex="0"
    data-tip="{book.night.role_name(role)} is above, and {book.night.actor_name(actor)}’s night is below. Red roles clash."
  >
    for it in appearances_of(book.night.value, role) key it.scene {
      <i
        class="wanted"
        style.left="{percent(it.starts)}%"
        style.width="{percent(it.ends - it.starts)}%"
      ></i>
    }
    for it in track_of(book.chain.cast, actor) key it.scene {
      <i
        class="held"
        class.clashing={given_up.has(it.role)}
        style.left="{percent(it.starts)}%"
        style.width="{percent(it.ends - it.starts)}%"
      ></i>
    }
  </div>
}

// These are in rem. The first is the column in timeline.css, and the second fits a start time.
const names_width = 6.5
const heading_width = 2.65

// The shortest scene gets room for its heading, and so do any five minutes. A hold has no start
// time to fit, so a short one doesn't stretch the scale.
fn chart_width() -> F64 {
  shortest = book.night.scenes.map(scene => min(Int(scene.minutes), 5)).min() else 5
  names_width + heading_width * F64(book.night.running_minutes()) / F64(shortest)
}

// Only things that are in a scene are drawn, so the play's length is never zero here.
fn percent(minutes: Int) -> F64 {
  (F64(minutes) * 1_000_000.0 / F64(book.night.running_minutes())).round() / 10_000.0
}
