// Reads a star's history in pages, as it was when the reading began. Readings are only ever added,
// so that just takes skipping the later commits.
import ./stars { Name }
import ./state { Reading, ReadingKey, State }

pub type History {
  star: Name,
  last_commit: Int,
  pub readonly size: Size,
  last_given: ReadingKey? = none,
}

pub fn History.new(state: State, star: Name) -> History {
  History { star, last_commit: state.commit_count, size: state.readings.count_under(star) }
}

// Returns the next `count` readings, or as many as are left, oldest first.
pub fn History.advance(edit self, state: State, count: Size) -> List<(ReadingKey, Reading)> {
  var rest = state.readings.all().under(@star), page = List<(ReadingKey, Reading)>()
  if @last_given is some(key) { rest = rest.after(key) }
  for row in take rest {
    if page.size == count { break }
    if row.value().commit_number <= @last_commit { page.push((row.key(), row.value())) }
  }

  if page.last() is some((key, _)) { @last_given = key }
  page
}
