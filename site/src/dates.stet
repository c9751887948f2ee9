// The tabs that choose a tour date, and the panel for the one that's open.
import locale
import widgets/tabs
import ./book
import ./rules/production { DateId }
import ./wording

pub view DateTabs(children: view()) {
  <tabs.Tabs
    id="dates"
    class="dates"
    aria-label="Tour dates"
    items={book.date_ids}
    selected={book.date_id}
    on.select={book.open_date(value)}
  >
    view label(id) { <Ticket id={id}/> }
  </tabs.Tabs>
  <tabs.Panel id="dates" class="date-panel">children()</tabs.Panel>
}

view Ticket(id: DateId) {
  date = book.production.dates.get(id) else return
  chain = date.chain(book.play)

  <span class="ticket">
    <span><b>{date.place}</b> " " <small>{locale.date(date.day, :month_and_day)}</small></span>
    " "
    <span class="status" class.success={chain.is_finished()} class.danger={not chain.is_finished()}>
      {wording.progress(chain)}
    </span>
  </span>
}
