// Who Covers the Part: works out the chain of recasting when an actor misses a tour date.
import icons { Icon }
import router
import widgets/shortcuts
import widgets/toasts
import widgets/tooltips
import ./book
import ./editor/screen as editor { Editor, Part }
import ./recast/screen { Recast }
import ./sheets/screen as sheets { Sheets }

type Shortcut = undo | redo

const commands: List<shortcuts.Command<Shortcut>> = [
  shortcuts.Command { id: :undo, label: "Undo", keys: "mod+z" },
  shortcuts.Command { id: :redo, label: "Redo", keys: "mod+shift+z" },
]

view Layout(children: view()) {
  var listener = shortcuts.Listener()

  fn press(key: KeyEvent) {
    if key.in_text_field { return }
    shortcut = @listener.press(key, commands) else return
    match shortcut {
      :undo => book.undo_change()
      :redo => book.redo_change()
    }
  }

  here = router.segments().first() else ""

  <div class="shell" on.keydown={press(event)}>
    <header>
      <a class="brand" href="/"><Icon name={icons.drama}/>"Who Covers the Part"</a>
      <nav>
        <a href="/" aria-current={if here == "" { "page" }}>
          <Icon name={icons.waypoints}/>"Recast"
        </a>
        <a href="/sheets" aria-current={if here == "sheets" { "page" }}>
          <Icon name={icons.clipboard_list}/>"Running sheets"
        </a>
        <a href="/play" aria-current={if here == "play" { "page" }}>
          <Icon name={icons.book_open}/>"The play"
        </a>
      </nav>
      <div class="row history">
        <button
          class="ghost icon"
          aria-label="Undo"
          data-tip="Undo"
          disabled={not book.can_undo}
          on.click={book.undo_change()}
        >
          <Icon name={icons.undo_2}/>
        </button>
        <button
          class="ghost icon"
          aria-label="Redo"
          data-tip="Redo"
          disabled={not book.can_redo}
          on.click={book.redo_change()}
        >
          <Icon name={icons.redo_2}/>
        </button>
      </div>
    </header>
    <main>
      if book.is_unreadable {
        <p class="alert warning" role="alert">
          "The play that was saved here couldn’t be read, so this is {if book.has_earlier_copy { "an older copy" } else { "the sample" }}."
        </p>
      }
      children()
    </main>
    <tooltips.Tooltips/>
    <toasts.ToastList/>
  </div>
}

view RecastPage() at "/" in Layout {
  <title>"Who Covers the Part"</title>
  if book.play.roles.is_empty() { <BareStage/> } else { <Recast/> }
}

view SheetsPage() at "/sheets" in Layout {
  <title>"Running sheets · Who Covers the Part"</title>
  if book.play.roles.is_empty() { <BareStage/> } else { <Sheets/> }
}

view PlayPage(edit part: Part = :scenes) at "/play" in Layout {
  <title>"The play · Who Covers the Part"</title>
  <Editor part={edit @part}/>
}

view NotFound() at else in Layout {
  <title>"Who Covers the Part"</title>
  <div class="empty">
    <h1>"There’s no such page."</h1>
    <a class="button primary" href="/">"Go to the stage"</a>
  </div>
}

view BareStage() {
  <div class="empty">
    <h1>"The stage is bare."</h1>
    <p>"Enter the company, then the roles and who knows them, and then the scenes."</p>
    <a class="button primary" href="/play?part=company">"Start with the company"</a>
  </div>
}
