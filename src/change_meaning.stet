// What it means for a reader to have a change, and for a table's findings to be right. Only claims
// use this, and it shares no code with the comparison.
import ./audience { is_listed }
import ./book { Book, Table }
import ./compare { Change, Finding, Versions }
import ./meaning { is_reader }

pub spec fn are_right(book: Book, versions: Versions, findings: [Finding]) -> Bool {
  hides_nothing(book, versions, findings)
    and every finding in findings { is_real(book, versions, finding) }
}

// Every reader who has a change is within the listed values of a finding for it.
spec fn hides_nothing(book: Book, versions: Versions, findings: [Finding]) -> Bool {
  every reader: List<Int> {
    every change: Change {
      if is_reader(book, reader) and has_change(book.tables, versions, reader, change) {
        is_shown(findings, reader, change)
      }
    }
  }
}

pub spec fn is_shown(findings: [Finding], reader: [Int], change: Change) -> Bool {
  any finding in findings {
    finding.change == change and is_listed(finding.readers.values, reader)
  }
}

// The example has the change. So does every reader with the listed values, if that's said.
pub spec fn is_real(book: Book, versions: Versions, finding: Finding) -> Bool {
  readers = finding.readers
  is_reader(book, readers.earliest)
    and has_change(book.tables, versions, readers.earliest, finding.change)
    and every reader: List<Int> {
      if readers.is_all and is_reader(book, reader) and is_listed(readers.values, reader) {
        has_change(book.tables, versions, reader, finding.change)
      }
    }
}

pub spec fn has_change(tables: [Table], versions: Versions, reader: [Int], change: Change) -> Bool {
  (older, newer) = (versions.older, versions.newer)
  if older >= tables.size or newer >= tables.size { return false }
  collects = tables[older].policy is :collect or tables[newer].policy is :collect
  match change {
    :becomes(was, now) => not collects
      and was != now
      and was == one_offer(tables, older, reader)
      and now == one_offer(tables, newer, reader)
    :gains(offer) => collects
      and times_given(tables, newer, reader, offer) > times_given(tables, older, reader, offer)
    :loses(offer) => collects
      and times_given(tables, newer, reader, offer) < times_given(tables, older, reader, offer)
  }
}

// The name of what a table gives the reader, if it doesn't collect.
pub spec fn one_offer(tables: [Table], at: Size, reader: [Int]) -> Text? {
  given = meaning.offers(tables, at, reader)
  if at >= tables.size or given.is_empty() { none } else { tables[at].offers.get(given[0]) }
}

pub spec fn times_given(tables: [Table], at: Size, reader: [Int], name: Text) -> Int {
  if at >= tables.size { return 0 }
  times_named(tables[at].offers, meaning.offers(tables, at, reader), name)
}

pub spec fn times_named(names: [Text], given: [Int], name: Text) -> Int {
  given.count(offer => 0 <= offer < names.size and names[offer] == name)
}
