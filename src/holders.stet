// Remembers a detection for each of a fixed set of stars.

const page_size = 128

// All of this is Frozen, as a Match is, so that it isn't charged to its connection. Editing a
// Frozen copies it, so the part that changes is in small pages.
pub type Holders { slots: Frozen<Set<Text>>, pages: List<Frozen<[Size; page_size]>> }
  claim @slots.size <= @pages.size * page_size

// Each star starts out with the first detection.
pub fn Holders.new(take ids: Set<Text>) -> Holders {
  claim every id: Text { (result.get(id) is not none) == ids.has(id) }

  pages = List.filled_by(ids.size.ceil_div(page_size), _ => Frozen.of([Size(0); page_size]))
  Holders { slots: Frozen.of(ids), pages }
}

// Returns none if the star isn't in the set.
pub fn Holders.get(self, id: Str) -> Size? {
  slot = try @slots.position(id)
  @pages[slot / page_size][slot % page_size]
}

// Does nothing if the star isn't in the set.
pub fn Holders.update(edit self, id: Str, detection: Size) {
  claim every other: Text {
    was = (old self).get(other)
    @get(other) == if other == id and was is not none { some(detection) } else { was }
  }

  slot = @slots.position(id) else return
  @pages[slot / page_size].edit_value(page => page[slot % page_size] = detection)
}
