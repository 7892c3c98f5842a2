// Remembers which detection each of a fixed set of stars was last chosen for. Nothing here is told
// when a detection gives its star up.

const page_size = 128

// A detection's index plus one, or 0 for none. A `Size?` would take twice the memory.
type Entry = Size

// All of this is Frozen, as a Match is, so that it isn't charged to its connection. Editing a
// Frozen copies it, so the part that changes is in small pages.
pub type LastChoices { slots: Frozen<Set<Text>>, pages: List<Frozen<[Entry; page_size]>> }
  claim @slots.size <= @pages.size * page_size

pub fn LastChoices.new(take ids: Set<Text>) -> LastChoices {
  claim every id: Text { result.tracks(id) == ids.has(id) and result.get(id) is none }

  pages = List.filled_by(ids.size.ceil_div(page_size), _ => Frozen.of([Entry(0); page_size]))
  LastChoices { slots: Frozen.of(ids), pages }
}

pub spec fn LastChoices.tracks(self, id: Str) -> Bool { @slots.has(id) }

// Returns none if the star has never been chosen, or isn't tracked.
pub fn LastChoices.get(self, id: Str) -> Size? {
  slot = try @slots.position(id)
  Size.of(@pages[slot / page_size][slot % page_size] - 1)
}

// Does nothing if the star isn't tracked.
pub fn LastChoices.record(edit self, id: Str, detection: Size) {
  claim every other: Text {
    @tracks(other) == (old self).tracks(other)
      and @get(other)
        == if other == id and @tracks(id) { some(detection) } else { (old self).get(other) }
  }

  slot = @slots.position(id) else return
  @pages[slot / page_size].edit_value(page => page[slot % page_size] = detection + 1)
}
