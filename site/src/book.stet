// The prompt book: the saved production, and the tour date that's open.
import storage
import ./rules/chain { Choice }
import ./rules/play { ActorId, Play }
import ./rules/production { DateId, Production, TourDate }
import ./rules/sample

live store = storage.slot("production", sample.goat_tour())

// Each of the browser's tabs can have a different date open.
live opened = storage.slot<Int?>("date", none, area: :session)

pub live production = @store.value
pub live play = Frozen.of(@production.play)
pub live date_ids = @production.dates_in_order()
pub live date_id = @date_ids.first_where(id => Int(id) == @opened.value) else @date_ids[0]
pub live date = @production.dates[@date_id]
pub live chain = @date.chain(@play)

pub fn open_date(id: DateId) { @opened.set(Int(id)) }

pub fn change(make_change: pure fn(edit Production)) { @store.change(make_change) }

fn change_date(make_change: pure fn(edit TourDate)) {
  id = @date_id
  change(it => if edit it.dates.get(id) is some(date) { make_change(edit date) })
}

pub fn set_absent(actor: ActorId, is_absent: Bool) {
  change_date(date => date.set_absent(actor, is_absent))
}

// These are checked whenever they're replayed, so they needn't be here.
pub fn set_choices(choices: List<Choice>) { change_date(date => date.choices = copy choices) }
