// The screen that has a running sheet for each actor.
import icons { Icon }
import widgets/toasts
import ../book
import ../dates { DateTabs }
import ../wording
import ./sheet { Sheet, occasion, sheets_for }

pub view Sheets() {
  <DateTabs>
    if sheets_for(book.chain, book.date) is some(sheets) {
      <header class="screen-head">
        <hgroup>
          <h1>"Running sheets"</h1>
          <p>"{occasion(book.date)}. Anyone whose night has changed comes first."</p>
        </hgroup>
        <button class="primary" on.click={Window.print()}>
          <Icon name={icons.printer}/>"Print"
        </button>
      </header>
      <div class="sheets">
        for sheet in sheets { <Paper sheet={sheet}/> }
      </div>
    } else {
      <div class="empty">
        <h1>"The sheets aren’t ready."</h1>
        <p>
          "Nobody is playing {wording.role_names(book.play.value, book.chain.cast.empty_roles())} in {book.date.place}."
        </p>
        <a class="button primary" href="/">"Finish the chain"</a>
      </div>
    }
  </DateTabs>
}

view Paper(sheet: Sheet) {
  <article class="paper" aria-label="{sheet.name}’s sheet">
    <header>
      <hgroup>
        <h2>{sheet.name}</h2>
        <p class="roles">{sheet.roles}</p>
        <p class="occasion">"{book.play.title}. {occasion(book.date)}"</p>
      </hgroup>
      <button
        class="ghost small"
        aria-label="Copy {sheet.name}’s sheet"
        on.click={copy_sheet(sheet)}
      >
        <Icon name={icons.copy_icon}/>"Copy"
      </button>
    </header>
    if not sheet.news.is_empty() { <p class="news">{sheet.news.join(" ")}</p> }
    if sheet.cues.is_empty() { <p class="muted">"You aren’t on stage tonight."</p> }
    <ol>
      for at, cue in sheet.cues key at {
        <li data-kind={cue.kind}>
          <time>{cue.time}</time>
          " "
          <div><b>{cue.title}</b> " " <small>{cue.detail}</small></div>
        </li>
      }
    </ol>
  </article>
}

action copy_sheet(sheet: Sheet) {
  restart if running

  if await Clipboard.write(sheet.as_message(book.date)) {
    toasts.show("{sheet.name}’s sheet is copied, ready to paste in a message.", kind: :success)
  } else {
    toasts.show("This browser wouldn’t copy it.", kind: :error)
  }
}
