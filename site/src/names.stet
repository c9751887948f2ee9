// Names as they're typed: finding things by them, and checking a new one.
import text_search
import unicode

// Enter takes the first match, so a name that's typed in full comes before those that contain it.
pub fn matching<T: Copy + Owned>(items: [T], typed: Str, name_of: fn(T) -> Text) -> List<T> {
  words = unicode.trim(typed)
  items
    .filter(item => text_search.contains(name_of(item), words))
    .sorted_by(item => distance(name_of(item), words))
}

// The chosen name that's been typed in full, unless one of the others fits better.
pub fn already_chosen(typed: Str, chosen: [Text], others: [Text]) -> Text? {
  words = unicode.trim(typed)
  name = try chosen.min_by(it => distance(it, words))
  nearest = distance(name, words)
  if nearest == (true, true) or others.any(it => distance(it, words) < nearest) { return none }
  name
}

// What's wrong with a name, given the names that it mustn't be confused with.
pub fn name_problem(name: Str, others: [Text]) -> Text? {
  key = unicode.name_key(name)
  if key.is_empty() { return "Enter a name." }
  twin = try others.first_where(other => unicode.name_key(other) == key)
  "There’s already one called {twin}."
}

// Whether they differ by more than case, and whether by more than accents too.
fn distance(name: Str, words: Str) -> (Bool, Bool) {
  (
    unicode.name_key(name) != unicode.name_key(words),
    text_search.fold(name) != text_search.fold(words),
  )
}
