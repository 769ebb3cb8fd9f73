// Where the book is kept, for all tabs. A browser can't lock its storage, so two tabs that saved
// one value at once could lose a result. Instead each entry is a key of its own, which is never
// removed.
import json
import page
import storage
import ./book { Book, Entry, News }

const prefix = "book/"

// Unlike `:local`, this area outlasts a browser that's killed.
const area: page.StorageArea = :unsent

pub var book = read_book()

live other_tabs = storage.watch(prefix, on.outside_change: @book = read_book())

fn read_book() -> Book {
  keys = Storage.keys(area)
  Book { entries: keys.filter_map(key => json.try_decode<Entry>(try key.strip_prefix(prefix))) }
}

pub fn enter(entry: Entry) -> News {
  // This only adds its own entry, and removes nothing.
  claim before Storage.set(_, key, value) {
    key == prefix + json.encode(entry) and value is not none
  }

  news = read_book().news_of(entry)
  is_kept = news == :nothing or Storage.set(area, prefix + json.encode(entry), "")
  @book = read_book()
  if is_kept { news } else { :unsaved }
}
