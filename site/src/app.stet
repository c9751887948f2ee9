// Who Covers the Part: works out the chain of recasting when an actor misses a tour date.
import icons { Icon }
import router
import widgets/toasts
import widgets/tooltips
import ./recast/screen { Recast }
import ./sheets/screen as sheets { Sheets }

view Layout(children: view()) {
  here = router.segments().first() else ""

  <div class="shell">
    <header>
      <a class="brand" href="/"><Icon name={icons.drama}/>"Who Covers the Part"</a>
      <nav>
        <a href="/" aria-current={if here == "" { "page" }}>
          <Icon name={icons.waypoints}/>"Recast"
        </a>
        <a href="/sheets" aria-current={if here == "sheets" { "page" }}>
          <Icon name={icons.clipboard_list}/>"Running sheets"
        </a>
      </nav>
      <div class="row"></div>
    </header>
    <main>children()</main>
    <tooltips.Tooltips/>
    <toasts.ToastList/>
  </div>
}

view RecastPage() at "/" in Layout {
  <title>"Who Covers the Part"</title>
  <Recast/>
}

view SheetsPage() at "/sheets" in Layout {
  <title>"Running sheets · Who Covers the Part"</title>
  <Sheets/>
}

view NotFound() at else in Layout {
  <title>"Who Covers the Part"</title>
  <div class="empty">
    <h1>"There’s no such page."</h1>
    <a class="button primary" href="/">"Go to the stage"</a>
  </div>
}
