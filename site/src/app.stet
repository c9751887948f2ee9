// Who Covers the Part: works out the chain of recasting when an actor misses a tour date.
import icons { Icon }
import widgets/tooltips
import ./recast/screen { Recast }

view Page() {
  <div class="shell">
    <header>
      <span class="brand"><Icon name={icons.drama}/>"Who Covers the Part"</span>
    </header>
    <main><Recast/></main>
    <tooltips.Tooltips/>
  </div>
}
