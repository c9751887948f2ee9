// The dates of the tour.
import locale
import time
import unicode
import ../book
import ../rules/edits
import ../rules/production { DateId, TourDate }
import ./parts { FormDialog, ListHead, RowButtons }

pub view Tour() {
  var is_adding = false
  var editing: DateId? = none

  <ListHead
    summary="Each date has its own absences and its own chain."
    add_label="Add a date"
    on.add={@is_adding = true}
  />
  <ul class="list panel" tabindex="-1">
    for id in book.date_ids key id {
      date = book.production.dates[id]
      <li>
        <div>
          <b>{date.place}</b>
          <small>"{locale.date(date.day, :full)}, curtain {date.clock(0)}"</small>
        </div>
        <RowButtons
          name={date.place}
          can_remove={book.date_ids.size > 1}
          on.edit={@editing = id}
          on.remove={remove(id)}
        />
      </li>
    }
  </ul>
  if @is_adding {
    <DateForm key="new" id={none} on.close={@is_adding = false}/>
  }
  if @editing is some(id) {
    <DateForm key={id} id={id} on.close={@editing = none}/>
  }
}

fn remove(id: DateId) { book.change(it => edits.remove_date(edit it, id)) }

// A new date starts out as the day after the last one, at the same time.
fn date_or_next(id: DateId?) -> TourDate {
  if id is some(saved) and book.production.dates.get(saved) is some(date) { return date }
  last = book.production.dates[book.date_ids[book.date_ids.size - 1]]
  TourDate { place: "", day: last.day.plus_days(1) else last.day, curtain: last.curtain }
}

view DateForm(id: DateId?, on.close) {
  var place = date_or_next(id).place
  var day: time.Date? = date_or_next(id).day
  var curtain: time.TimeOfDay? = date_or_next(id).curtain
  var problem: Text? = none

  fn refuse(why: Str) { @problem = why }

  fn save() {
    name = unicode.trim(@place)
    if name.is_empty() { return refuse("Enter a place.") }
    chosen_day = @day else return refuse("Enter the day.")
    chosen_time = @curtain else return refuse("Enter the curtain time.")
    (date_id, date) = (id, TourDate { place: name, day: chosen_day, curtain: chosen_time })
    book.change(it => edits.save_date(edit it, date_id, date))
    on.close()
  }

  <FormDialog
    title={if id is none { "New date" } else { "Edit date" }}
    saved={id.map(
      key => book.production.dates.get(key).map(date => (date.place, date.day, date.curtain))
    )}
    problem={@problem}
    on.save={save()}
    on.close={on.close()}
  >
    <label>"Place" <input autofocus value={edit @place}/></label>
    <div class="pair">
      <label>"Day" <input type="date" value={edit @day}/></label>
      <label>"Curtain" <input type="time" value={edit @curtain}/></label>
    </div>
  </FormDialog>
}
