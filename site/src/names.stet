// Finds things by what's been typed of their names.
import text_search
import unicode

// Enter takes the first match, so a name that's typed in full comes before those that contain it.
pub fn matching<T: Copy + Owned>(items: [T], typed: Str, name_of: fn(T) -> Text) -> List<T> {
  words = unicode.trim(typed)
  items
    .filter(item => text_search.contains(name_of(item), words))
    .sorted_by(
      item => (
        unicode.name_key(name_of(item)) != unicode.name_key(words),
        text_search.fold(name_of(item)) != text_search.fold(words),
      )
    )
}
