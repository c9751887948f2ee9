// What can be done to the production as a whole.
import browser
import icons { Icon }
import locale
import time
import unicode
import uploads
import widgets/dialog
import widgets/menus
import widgets/toasts
import ../book
import ../rules/play { Play }
import ../rules/production { DateId, Production, TourDate }
import ../rules/sample
import ../rules/saving
import ./parts { FormDialog }

// The production that will replace this one, if the answer is yes.
var incoming: Production? = none

pub view FileButtons() {
  var is_renaming = false

  <div class="row">
    <button on.click={download()}><Icon name={icons.download}/>"Download"</button>
    <uploads.FileButton
      accept=".json,application/json"
      multiple={false}
      on.files={if value.first() is some(file) { open_file(file) }}
    >
      <Icon name={icons.folder_open}/>"Open a file"
    </uploads.FileButton>
    <menus.Menu aria-label="More" class="icon">
      view label() { <Icon name={icons.ellipsis}/> }
      <menus.MenuItem on.click={@is_renaming = true}>"Rename the play"</menus.MenuItem>
      <menus.MenuItem on.click={@incoming = blank_production()}>"Start a new play"</menus.MenuItem>
      <menus.MenuItem on.click={@incoming = sample.goat_tour()}>"Load the sample"</menus.MenuItem>
    </menus.Menu>
  </div>
  if @incoming is some(production) { <ReplaceDialog production={production}/> }
  if @is_renaming { <TitleForm on.close={@is_renaming = false}/> }
}

fn download() {
  Files.download(File([saving.write(book.production)], "{book.play.title}.json"))
}

action open_file(file: File) {
  queue if running

  text = await Files.read_text(file) else ""
  match saving.parse(text) {
    some(production) => @incoming = production
    none => toasts.show("That isn’t a file that this page saved.", kind: :error)
  }
}

// Undo doesn't outlast a reload, so this asks first.
view ReplaceDialog(production: Production) {
  fn replace_play() {
    chosen = copy production
    book.change(it => it = copy chosen)
    @incoming = none
  }

  <dialog.AlertDialog class="confirm" aria-label="Replace the play" on.close={@incoming = none}>
    <h2>"Replace {book.play.title} with {production.play.title}?"</h2>
    <p>"This browser keeps one play at a time. To keep this one, download it first."</p>
    <div class="confirm-buttons">
      <button on.click={@incoming = none}>"Cancel"</button>
      <button class="danger" on.click={replace_play()}>"Replace"</button>
    </div>
  </dialog.AlertDialog>
}

fn blank_production() -> Production {
  now = Clock.now()
  var dates = Map<DateId, TourDate>()
  dates[DateId(1)] = TourDate {
    place: "the first venue",
    day: locale.local_date(now) else time.date(now),
    curtain: time.TimeOfDay { hour: 19, minute: 0, second: 0, ms: 0 },
  }

  Production { play: Play { title: "Untitled Play" }, dates }
}

view TitleForm(on.close) {
  var title = book.play.title
  var problem: Text? = none

  fn save() {
    trimmed = unicode.trim(@title)
    if trimmed.is_empty() {
      @problem = "Enter a title."
    } else {
      book.change(it => it.play.title = copy trimmed)
      on.close()
    }
  }

  <FormDialog
    title="Rename the play"
    saved={book.play.title}
    problem={@problem}
    on.save={save()}
    on.close={on.close()}
  >
    <label>"Title" <input autofocus value={edit @title}/></label>
  </FormDialog>
}
