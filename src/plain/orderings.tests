// The orderings that remain for one line, as a bitset over their ranks.
//
// Only the words that aren't zero are stored, so an intersection costs less as a line fills in. A
// line of 9 starts with 5,670 words, and spends most of a solve with a few dozen.
import ./catalog { Catalog }
import ../heights { Heights, LineMarks }
import ../puzzle { End, Height, Position }

pub type Orderings {
  words: List<u64>,
  places: List<u16>,  // where each word belongs in the whole bitset, in rising order
  bounds: LineMarks,  // every ordering in the set is known to fit these
}

pub fn Orderings.all(catalog: Catalog) -> Orderings {
  var words = List.filled(catalog.ordering_count / 64, u64.max_value())
  left_over = catalog.ordering_count % 64
  if left_over > 0 { words.push((u64(1) << left_over) - 1) }
  places = List.filled_by(words.size, place => u16(place))
  Orderings { words, places, bounds: heights.blank_line(catalog.size) }
}

pub fn Orderings.count(self) -> Int { @words.sum(word => word.count_ones()) }

pub fn Orderings.keep_clue(edit self, catalog: Catalog, end: End, count: Int) {
  fitting = catalog.with_clue(end, count)
  @intersect(place => fitting[place])
}

// Keeps the orderings that fit the marks. The first cells go first, since dictionary order gives
// them long runs of ranks, and so they drop whole words.
pub fn Orderings.keep_marks(edit self, catalog: Catalog, marks: LineMarks) {
  for at in 0..catalog.size {
    kept = @bounds[at].within(marks[at])
    lost = @bounds[at].without(kept)
    @bounds[at] = kept
    if kept.single() is some(height) and not lost.is_empty() {
      fitting = catalog.with_tower(at, height)
      @intersect(place => fitting[place])
    } else {
      lost.for_each(height => {
        unfitting = catalog.with_tower(at, height)
        @intersect(place => ~unfitting[place])
      })
    }
  }
}

// Returns the heights that each cell has in at least one ordering.
pub fn Orderings.supported(self, catalog: Catalog) -> LineMarks {
  var found = heights.no_marks
  for at in 0..catalog.size {
    @bounds[at].for_each(height => {
      if @meets(catalog.with_tower(at, height)) {
        found[at] = found[at].union(Heights.only(height))
      }
    })
  }

  found
}

// Records what `supported` returned, so that `keep_marks` needn't remove those heights again.
pub fn Orderings.note_supported(edit self, supported: LineMarks) { @bounds = supported }

// Lists the orderings in dictionary order.
pub fn Orderings.list(self, catalog: Catalog) -> List<List<Height>> {
  List.filled_by(@count(), index => @get(catalog, index))
}

// Returns the ordering that has this many before it in the set.
pub fn Orderings.get(self, catalog: Catalog, index: Size) -> List<Height> {
  var to_skip = index
  for i, word in @words {
    if to_skip < word.count_ones() {
      var left = word
      for _ in 0..to_skip { left &= left - 1 }
      return catalog.ordering(64 * Int(@places[i]) + left.trailing_zeros())
    }

    to_skip -= word.count_ones()
  }

  panic("the index is past the last ordering")
}

fn Orderings.meets(self, bitset: [u64]) -> Bool {
  for i, word in @words {
    if word & bitset[@places[i]] != 0 { return true }
  }

  false
}

// Every word is stored, and the next overwrites it if it's zero. That saves a branch which would
// often be mispredicted.
inline fn Orderings.intersect(edit self, mask_at: fn(u16) -> u64) {
  var live = 0
  for i in 0..@words.size {
    place = @places[i]
    word = @words[i] & mask_at(place)
    @words[live] = word
    @places[live] = place
    live += Int(word != 0)
  }

  @words.truncate(live)
  @places.truncate(live)
}
