// The screen where a tour date is recast.
import ../book
import ../dates { DateTabs }
import ../wording
import ./bus { Bus }
import ./center
import ./ledger { Ledger }
import ./stage { Stage }
import ./timeline { Timeline }

pub view Recast() {
  // A new date, absence or move brings the next empty role to the center. A scene stays there
  // while its time or its hold is being set.
  task recenter {
    restart on book.date_id, book.date.absent, book.date.choices

    center.follow_chain()
  }

  <DateTabs>
    <header class="screen-head">
      <hgroup>
        <p class="eyebrow">{book.play.title}</p>
        <h1>{headline()}</h1>
        <p role="status">{summary()}</p>
      </hgroup>
      <Bus/>
    </header>
    <div class="workbench"><Stage/><Ledger/></div>
    <Timeline/>
  </DateTabs>
}

fn headline() -> Text {
  if book.date.absent.is_empty() { return "Everyone is on the bus to {book.date.place}." }
  "{wording.actor_names(book.play.value, book.date.absent)} missed the bus to {book.date.place}."
}

fn summary() -> Text {
  empty = book.chain.cast.empty_roles()
  curtain = "Curtain is at {book.date.clock(0)}"
  if empty.is_empty() { return "{curtain}, and every role has an actor." }
  if empty.size > 4 { return "{curtain}, and {empty.size} roles have no actor." }
  "{curtain}, and nobody is playing {wording.role_names(book.play.value, empty)}."
}
