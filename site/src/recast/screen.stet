// The screen where a tour date is recast.
import ../book
import ../dates { DateTabs }
import ../rules/production { DateId, TourDate }
import ../wording
import ./bus { Bus }
import ./center
import ./ledger { Ledger }
import ./stage { Stage }
import ./timeline { Timeline }

data OpenDate { id: DateId, date: TourDate, minutes: Int }

pub view Recast() {
  live open = OpenDate { id: book.date_id, date: book.date, minutes: book.night.running_minutes() }
  var seen: OpenDate? = none

  task recenter {
    restart on @open

    if needs_recentering(@seen, @open) { center.follow_chain() }
    @seen = @open
  }

  <DateTabs>
    <header class="screen-head">
      <hgroup>
        <p class="eyebrow">{book.play.title}</p>
        <h1>{headline()}</h1>
        <p role="status">{summary()}</p>
      </hgroup>
      <Bus/>
    </header>
    <div class="workbench"><Stage/><Ledger/></div>
    <Timeline/>
  </DateTabs>
}

// A new date, absence or move brings the next empty role to the center. A scene stays there while
// it's given a hold or more time, though that can rewrite the saved moves.
fn needs_recentering(seen: OpenDate?, now: OpenDate) -> Bool {
  was = seen else return true
  if now.id != was.id or now.date.absent != was.date.absent { return true }
  is_retimed = now.date.holds != was.date.holds or now.minutes > was.minutes
  not is_retimed
    and (now.date.choices != was.date.choices or now.date.before_tap != was.date.before_tap)
}

fn headline() -> Text {
  if book.date.absent.is_empty() { return "Everyone is on the bus to {book.date.place}." }
  "{wording.actor_names(book.play.value, book.date.absent)} missed the bus to {book.date.place}."
}

fn summary() -> Text {
  empty = book.chain.cast.empty_roles()
  curtain = "Curtain is at {book.date.clock(0)}"
  if empty.is_empty() { return "{curtain}, and every role has an actor." }
  if empty.size > 4 { return "{curtain}, and {empty.size} roles have no actor." }
  "{curtain}, and nobody is playing {wording.role_names(book.play.value, empty)}."
}
