// The tabs that choose a tour date, and the panel for the one that's open.
import icons { Icon }
import locale
import widgets/tabs
import ./book
import ./rules/production { DateId }
import ./wording

pub view DateTabs(children: view()) {
  task show_open_date {
    restart on book.date_id

    // Back puts the page's old scroll position back after the first draw.
    for _ in 0..2 { await next_draw() }
    Window.scroll_into_view("open-date")
  }

  <div class="date-row">
    <Step label="Earlier date" offset={-1}><Icon name={icons.chevron_left}/></Step>
    <tabs.Tabs
      id="dates"
      class="dates"
      aria-label="Tour dates"
      items={book.date_ids}
      selected={book.date_id}
      on.select={book.open_date(value)}
    >
      view label(id) { <Ticket id={id}/> }
    </tabs.Tabs>
    <Step label="Later date" offset={1}><Icon name={icons.chevron_right}/></Step>
  </div>
  <tabs.Panel id="dates" class="date-panel">children()</tabs.Panel>
}

// Opens the date on one side of the open one, since a plain mouse can't scroll the row.
view Step(label: Str, offset: Int, children: view()) {
  at = book.date_ids.find(book.date_id) else panic("the open date is on the tour")
  next = book.date_ids.get(at + offset)

  <button
    class="ghost icon step"
    aria-label={label}
    disabled={next is none}
    on.click={if next is some(id) { book.open_date(id) }}
  >
    children()
  </button>
}

view Ticket(id: DateId) {
  date = book.production.dates.get(id) else return
  chain = date.chain(book.play)

  <span class="ticket" id={if id == book.date_id { "open-date" }}>
    <span><b>{date.place}</b> " " <small>{locale.date(date.day, :month_and_day)}</small></span>
    " "
    <span class="status" class.success={chain.is_finished()} class.danger={not chain.is_finished()}>
      {wording.progress(chain)}
    </span>
  </span>
}
