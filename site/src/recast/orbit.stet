// The shape that every subject is drawn in: a spotlight, with a wing of linked cards on each side.

pub type Side = left | right

// How the line to a card is drawn.
pub type Thread = plain | bright | faint

pub view Orbit(children: view()) { <div class="orbit">children()</div> }

pub view Spotlight(kind: Str, name: Str, is_empty: Bool = false, children: view()) {
  <div class="spotlight" class.vacant={is_empty}>
    <p class="eyebrow">{kind}</p>
    <h2>{name}</h2>
    children()
  </div>
}

// `children` has a Card for each thread. The rows are all as tall as each other, so the lines can
// be drawn without measuring them.
pub view Wing(side: Side, title: Str, threads: [Thread], if_empty: Str, children: view()) {
  <section class="wing {side.name}" aria-label={title}>
    <h3 class="eyebrow">{title}</h3>
    <svg viewBox="0 0 10 100" preserveAspectRatio="none" aria-hidden="true">
      for row, thread in threads key row {
        y = (F64(row) + 0.5) * 100.0 / F64(threads.size)
        <path class={thread.name} d="M0 50 C6 50 4 {y} 10 {y}"/>
      }
    </svg>
    if threads.is_empty() { <p class="nothing">{if_empty}</p> } else { <ul>children()</ul> }
  </section>
}

pub view Card(thread: Thread = :plain, children: view()) {
  <li class="orbit-card" data-thread={thread}>children()</li>
}

pub fn plain_threads(count: Size) -> List<Thread> { List.filled(count, Thread.plain) }
