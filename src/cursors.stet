// A connection's open cursors. Each gives out, a page at a time, the rows that there were when it
// was opened.
import ./history { History }
import ./rejection { Rejection }
import ./rows
import ./sky { Position }
import ./stars { Star }
import ./state { State }
import ./variations { Variation }

const max_open_cursors = 8

pub const max_page_size = 10_000
pub type PageSize = Int where 1 <= it <= max_page_size
pub type CursorId = distinct Int

// All but the first may be very long, so their rows are only written out as they're fetched.
pub type Source =
  | written(Frozen<List<Text>>)
  | search(center: Position, found: Frozen<List<Frozen<Star>>>)
  | history(History)
  | varying(Frozen<List<Variation>>)

pub fn Source.size(self) -> Size {
  match self {
    :written(lines) => lines.size
    :search(_, found) => found.size
    :history(readings) => readings.size
    :varying(found) => found.size
  }
}

// Each page has to start where the one before it ended.
fn Source.page(edit self, start: Size, end: Size, state: State) -> List<Text> {
  match edit self {
    :written(lines) => copy lines[start..end]
    :search(center, found) => found[start..end].map(star => rows.found_star(star, center))
    :history(readings) =>
      readings.advance(state, end - start).map(((key, reading)) => rows.reading(key, reading))
    :varying(found) => found[start..end].map(each => rows.variation(each))
  }
}

type Cursor { source: Source, fetched: Size = 0 }

pub type Cursors { open: Map<CursorId, Cursor> = Map(), opened_so_far: Int = 0 }

pub fn Cursors.new() -> Cursors { Cursors {} }

pub fn Cursors.add(edit self, take source: Source) -> CursorId {
  if @open.size >= max_open_cursors {
    ids = @open.keys().sorted().map(id => "{id}").join(" ")
    fail Rejection(:limit, "too many cursors are open, so CLOSE one of {ids}")
  }

  @opened_so_far += 1
  id = CursorId(@opened_so_far)
  @open[id] = Cursor { source }
  id
}

pub data Page { lines: List<Text>, rows_left: Size }

// A cursor closes by itself after its last page.
pub fn Cursors.fetch(edit self, id: CursorId, size: PageSize, state: State) -> Page {
  edit cursor = @open.get(id) else fail not_open(id)
  end = min(cursor.fetched + size, cursor.source.size())
  page = Page {
    lines: cursor.source.page(cursor.fetched, end, state),
    rows_left: cursor.source.size() - end,
  }

  cursor.fetched = end
  if page.rows_left == 0 { @close(id) }
  page
}

pub fn Cursors.close(edit self, id: CursorId) {
  if @open.swap_remove(id) is none { fail not_open(id) }
}

fn not_open(id: CursorId) -> Rejection { Rejection(:missing, "cursor {id} isn't open") }
