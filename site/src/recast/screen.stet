// The screen where a tour date is recast.
import ../book
import ../dates { DateTabs }
import ../rules/production { DateId, TourDate }
import ../wording
import ./bus { Bus }
import ./center
import ./ledger { Ledger }
import ./stage { Stage }
import ./timeline { Timeline }

// `minutes` is the length of its show.
data OpenDate { id: DateId, date: TourDate, minutes: Int }

type Change = date | absences | timing | moves

pub view Recast() {
  live open = OpenDate { id: book.date_id, date: book.date, minutes: book.night.running_minutes() }
  var seen: OpenDate? = none

  // A new date, absence or move brings the next empty role to the center. Undo and other tabs can
  // cause any of those, so this watches the date, and not the buttons.
  task recenter {
    restart on @open

    if change_since(@seen, @open) is some(:date | :absences | :moves) { center.follow_chain() }
    @seen = @open
  }

  <DateTabs>
    <header class="screen-head">
      <hgroup>
        <p class="eyebrow">{book.play.title}</p>
        <h1>{headline()}</h1>
        <p role="status">{summary()}</p>
      </hgroup>
      <Bus/>
    </header>
    <div class="workbench"><Stage/><Ledger/></div>
    <Timeline/>
  </DateTabs>
}

// Keeping the cast through a hold or more time can rewrite the saved moves. That counts as timing,
// so that a scene stays centered while it's being timed.
fn change_since(seen: OpenDate?, now: OpenDate) -> Change? {
  was = seen else return :date
  if now.id != was.id { return :date }
  if now.date.absent != was.date.absent { return :absences }
  if now.date.holds != was.date.holds or now.minutes > was.minutes { return :timing }
  if now.date.has_same_moves(was.date) { none } else { :moves }
}

fn headline() -> Text {
  if book.date.absent.is_empty() { return "Everyone is on the bus to {book.date.place}." }
  "{wording.actor_names(book.play.value, book.date.absent)} missed the bus to {book.date.place}."
}

fn summary() -> Text {
  empty = book.chain.cast.empty_roles()
  curtain = "Curtain is at {book.date.clock(0)}"
  if empty.is_empty() { return "{curtain}, and every role has an actor." }
  if empty.size > 4 { return "{curtain}, and {empty.size} roles have no actor." }
  "{curtain}, and nobody is playing {wording.role_names(book.play.value, empty)}."
}
