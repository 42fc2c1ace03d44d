// What has happened lately: the chronicle, which everyone reads, and each family's own journal.
import server/store
import ./calendar { Date }
import ./names { FamilyName }

const max_chronicle_entries = 1_000
const max_journal_entries = 40
const max_guest_notices = 40  // in a journal, besides its other entries

pub type Book = chronicle | journal(FamilyName)

fn Book.key(self) -> Text {
  match self {
    :chronicle => ""  // No family has this name.
    :journal(family) => family
  }
}

// Entries are numbered from 1, across all the books.
pub data Entry { number: Int, date: Date, text: Text }

type Entries = store.Table<(Text, Int), Entry>

pub type News {
  entries: Entries = store.Table(),

  // Any stranger can cause these, so they're kept apart, where they can only push each other out.
  guest_notices: Entries = store.Table(),
  pub readonly latest: Int = 0,
}

pub News is store.Tables

pub fn News.new() -> News { News {} }

pub fn News.write(edit self, book: Book, date: Date, text: Str) {
  @latest += 1
  limit = if book is :chronicle { max_chronicle_entries } else { max_journal_entries }
  add(edit @entries, book, Entry { number: @latest, date, text }, limit)
}

pub fn News.write_of_guest(edit self, host: FamilyName, date: Date, text: Str) {
  @latest += 1
  add(edit @guest_notices, :journal(host), Entry { number: @latest, date, text }, max_guest_notices)
}

fn add(edit entries: Entries, book: Book, entry: Entry, limit: Int) {
  entries.insert((book.key(), entry.number), entry)
  if entries.count_under(book.key()) > limit {
    for oldest in entries.all().under(book.key()).limit(1).keys() { entries.remove(oldest) }
  }
}

pub fn News.erase(edit self, book: Book) {
  for key in @entries.all().under(book.key()).keys() { @entries.remove(key) }
  for key in @guest_notices.all().under(book.key()).keys() { @guest_notices.remove(key) }
}

// Oldest first.
pub fn News.read(self, book: Book, after: Int = 0) -> List<Entry> {
  (later(@entries, book, after) + later(@guest_notices, book, after)).sorted_by(it => it.number)
}

fn later(entries: Entries, book: Book, after: Int) -> List<Entry> {
  entries.all().under(book.key()).after((book.key(), after)).values()
}

// All that a family's player has to be told, after the entry with this number.
pub fn News.unread(self, family: FamilyName, after: Int) -> List<Entry> {
  (@read(:chronicle, after) + @read(:journal(family), after)).sorted_by(entry => entry.number)
}
