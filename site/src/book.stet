// The book of your matches against the page. It's only ever added to, and what it shows for a knot
// is the best of that knot's entries, so the order in which they came doesn't matter.
import json { Json }
import ./opening { KnotNumber, knot_count }
import ./opponent { Level }

// How many fewer crossings you had than the page over both legs, each of which has at most 66.
pub type Margin = Int where -132 <= it <= 132

pub data Entry { level: Level, knot: KnotNumber, margin: Margin, has_star: Bool = false }
  where margin > 0 or not has_star

pub Entry is Json { is_saved = true }

pub data Book { entries: List<Entry> = [] }

pub fn Book.best(self, level: Level, knot: KnotNumber) -> Margin? {
  // The best is a result that was entered for this level and knot, and none that was is better.
  claim if result is some(best) {
    any entry in @entries {
      entry.level == level and entry.knot == knot and entry.margin == best
    }
  }

  claim every entry in @entries {
    if entry.level == level and entry.knot == knot { result is some(best) and entry.margin <= best }
  }

  var best: Margin? = none
  for entry in @entries {
    if entry.level == level and entry.knot == knot {
      best = max(best else entry.margin, entry.margin)
    }
  }

  best
}

pub fn Book.has_star(self, level: Level, knot: KnotNumber) -> Bool {
  claim result == any entry in @entries {
    entry.level == level and entry.knot == knot and entry.has_star
  }

  // There's never a star beside a loss, a draw or nothing.
  claim if result { @best(level, knot) is some(best) and best > 0 }

  @entries.any(entry => entry.level == level and entry.knot == knot and entry.has_star)
}

pub fn Book.knots_won(self, level: Level) -> Size {
  claim result == range_list(1, 101).count(knot => has_a_win(self, level, knot))

  var won: Size = 0
  for knot in 1..=knot_count {
    invariant won == range_list(1, knot).count(earlier => has_a_win(self, level, earlier))

    if @best(level, knot) is some(margin) and margin > 0 { won += 1 }
  }

  won
}

spec fn has_a_win(book: Book, level: Level, knot: Int) -> Bool {
  any entry in book.entries {
    entry.level == level and entry.knot == knot and entry.margin > 0
  }
}

// Whatever is added, and in whatever order, no best gets worse and no star is lost.
pub proof fn nothing_is_lost(earlier: Book, later: Book, level: Level, knot: KnotNumber) {
  require every entry in earlier.entries { later.entries.has(entry) }
  claim if earlier.best(level, knot) is some(was) {
    later.best(level, knot) is some(now) and now >= was
  }

  claim if earlier.has_star(level, knot) { later.has_star(level, knot) }
}

// So two different entries never share a key in storage.
pub proof fn an_entry_reads_back(entry: Entry) {
  claim json.try_decode<Entry>(json.encode(entry)) == entry
}

// What a match added to the book, unless the browser refused to save it.
pub type News = nothing | best | star | best_and_star | unsaved
pub News is Json

pub fn Book.news_of(self, entry: Entry) -> News {
  claim (result is :best | :best_and_star) == every other in @entries {
    if other.level == entry.level and other.knot == entry.knot { other.margin < entry.margin }
  }

  claim (result is :star | :best_and_star)
    == (entry.has_star and not @has_star(entry.level, entry.knot))
  claim result != :unsaved

  is_best = @best(entry.level, entry.knot) is not some(best) or entry.margin > best
  match (is_best, entry.has_star and not @has_star(entry.level, entry.knot)) {
    (true, true) => :best_and_star
    (true, false) => :best
    (false, true) => :star
    (false, false) => :nothing
  }
}
