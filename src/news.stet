// What has happened lately: the chronicle, which everyone reads, and each family's own journal.
import server/store
import ./calendar { Date }
import ./names { FamilyName }

// What a player reads.
pub type Book = chronicle | journal(FamilyName)

// Where an entry is written. A section drops only its own oldest entries. Any stranger can cause
// notices about guests, so they have a section of the journal to themselves.
pub type Section = chronicle | own_news(FamilyName) | guest_notices(FamilyName)

fn Book.sections(self) -> List<Section> {
  match self {
    :chronicle => [:chronicle]
    :journal(family) => [:own_news(family), :guest_notices(family)]
  }
}

table max_entries(section: Section) -> Int {
  :chronicle        => 1_000
  :own_news(_)      => 40
  :guest_notices(_) => 40
}

fn Section.key(self) -> Text {
  match self {
    :chronicle => ""  // No family has this name.
    :own_news(family) | :guest_notices(family) => family
  }
}

// Entries are numbered from 1, across all the books.
pub data Entry { number: Int, date: Date, text: Text }

type Entries = store.Table<(Text, Int), Entry>  // by a section's key, and then by number

pub type News {
  entries: Entries = store.Table(),
  guest_notices: Entries = store.Table(),
  pub readonly latest: Int = 0,
}

pub News is store.Tables

pub fn News.new() -> News { News {} }

fn News.table_of(self, section: Section) -> edit Entries {
  match section {
    :chronicle | :own_news(_) => @entries
    :guest_notices(_) => @guest_notices
  }
}

pub fn News.write(edit self, section: Section, date: Date, text: Str) {
  @latest += 1
  (key, entry) = (section.key(), Entry { number: @latest, date, text })
  edit entries = @table_of(section)
  entries.insert((key, entry.number), entry)
  if entries.count_under(key) > max_entries(section) {
    for oldest in entries.all().under(key).limit(1).keys() { entries.remove(oldest) }
  }
}

pub fn News.erase(edit self, book: Book) {
  for section in book.sections() {
    edit entries = @table_of(section)
    for key in entries.all().under(section.key()).keys() { entries.remove(key) }
  }
}

// Oldest first.
pub fn News.read(self, book: Book, after: Int = 0) -> List<Entry> {
  @read_together(book.sections(), after)
}

// All that a family's player has to be told, after the entry with this number.
pub fn News.unread(self, family: FamilyName, after: Int) -> List<Entry> {
  @read_together(Book.chronicle.sections() + Book.journal(family).sections(), after)
}

fn News.read_together(self, sections: [Section], after: Int) -> List<Entry> {
  entries = sections.flat_map(section => {
    key = section.key()
    @table_of(section).all().under(key).after((key, after)).values()
  })

  entries.sorted_by(entry => entry.number)
}
