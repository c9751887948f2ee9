// Clock times on the open date, in words. A position is a scene's place in the running order.
import ../book

pub fn scene_times(position: Size) -> Text {
  span(book.night.start_of(position), book.night.end_of(position))
}

// For the hold after that scene.
pub fn hold_times(position: Size) -> Text {
  span(book.night.end_of(position), book.night.start_of(position + 1))
}

pub fn show_ends() -> Text {
  "The show ends at {book.date.clock(book.night.running_minutes())}."
}

fn span(starts: Int, ends: Int) -> Text { "{book.date.clock(starts)}–{book.date.clock(ends)}" }
