// What can be done to the production as a whole.
import browser
import icons { Icon }
import locale
import time
import unicode
import widgets/dialog
import widgets/menus
import widgets/toasts
import ../book
import ../rules/play { Play }
import ../rules/production { DateId, Production, TourDate }
import ../rules/sample
import ../rules/saving
import ./parts { FormDialog }

var files_opened = 0

pub view FileButtons() {
  var is_renaming = false

  <div class="row">
    <button on.click={download()}><Icon name={icons.download}/>"Download"</button>
    <label class="button">
      <Icon name={icons.folder_open}/>
      "Open a file"
      <input
        type="file"
        class="sr-only"
        accept=".json,application/json"
        key={@files_opened}
        on.change={for file in event.files { open_file(file) }}
      />
    </label>
    <menus.Menu aria-label="More" class="icon">
      view label() { <Icon name={icons.ellipsis}/> }
      <menus.MenuItem on.click={@is_renaming = true}>"Rename the play"</menus.MenuItem>
      <menus.MenuItem on.click={ask_to_replace(blank_production())}>
        "Start a new play"
      </menus.MenuItem>
      <menus.MenuItem on.click={ask_to_replace(sample.goat_tour())}>
        "Load the sample"
      </menus.MenuItem>
    </menus.Menu>
  </div>
  if @is_renaming { <TitleForm on.close={@is_renaming = false}/> }
}

fn download() {
  Files.download(File([saving.write(book.production)], "{book.play.title}.json"))
}

action open_file(file: File) {
  queue if running

  text = await Files.read_text(file) else ""
  match saving.parse(text) {
    some(production) => await replace_with(production)
    none => toasts.show("That isn’t a file that this page saved.", kind: :error)
  }

  // A new key replaces the field, so that the same file can be chosen again.
  @files_opened += 1
}

action ask_to_replace(production: Production) {
  skip if running

  await replace_with(production)
}

// Undo doesn't outlast a reload, so this asks first.
fn replace_with(production: Production) {
  question = "Replace {book.play.title} with {production.play.title}?"
  detail = "This browser keeps one play at a time. To keep this one, download it first."
  if await dialog.confirm(question, detail: detail, accept: "Replace", is_destructive: true) {
    book.change(it => it = copy production)
  }
}

fn blank_production() -> Production {
  now = Clock.now()
  var dates = Map<DateId, TourDate>()
  dates[DateId(1)] = TourDate {
    place: "the first venue",
    day: locale.local_date(now) else time.date(now),
    curtain: time.TimeOfDay { hour: 19, minute: 0, second: 0, ms: 0 },
  }

  Production { play: Play { title: "Untitled Play" }, dates }
}

view TitleForm(on.close) {
  var title = book.play.title
  var problem: Text? = none

  fn save() {
    trimmed = unicode.trim(@title)
    if trimmed.is_empty() {
      @problem = "Enter a title."
    } else {
      book.change(it => it.play.title = copy trimmed)
      on.close()
    }
  }

  <FormDialog title="Rename the play" problem={@problem} on.save={save()} on.close={on.close()}>
    <label>"Title" <input autofocus value={edit @title}/></label>
  </FormDialog>
}
