// Which of our pages cite which outside links, and how many people read those pages.
import csv
import ./address { Address }

pub type Readers = Int where it >= 0

// Some of our own pages, each with its readers.
pub type Audience = Map<Text, Readers>

pub fn readership(audience: Audience) -> i128 { audience.values().sum(readers => i128(readers)) }

pub data CitationList {
  audiences: Map<Address, Audience> = Map(),
  skipped_lines: List<Int> = [],  // Those whose link isn't a web address.
}

pub data BadCitations { reason: Text }

type PageName = Text where not it.is_blank(), "can't be blank"
data Row is csv.Csv { page: PageName, url: Text, readers: Readers }

pub fn parse(text: Str) -> CitationList {
  read_rows(text) catch e {
    fail match e {
      BadCitations(bad) => bad
      csv.ParseError(bad) => BadCitations { reason: "{bad}" }
      csv.RecordError(bad) => BadCitations { reason: "{bad}" }
    }
  }
}

fn read_rows(text: Str) -> CitationList {
  var rows = csv.named_reader(text, ','), list = CitationList {}, everyone: Audience = Map()
  if not ["page", "url", "readers"].all(name => rows.names.has(name)) {
    fail BadCitations { reason: "the first line must name the columns page, url and readers" }
  }

  while rows.next() {
    row = rows.decode<Row>(csv.RecordOptions { trim_cells: true })
    if everyone.get_or_insert(row.page, row.readers) != row.readers {
      fail BadCitations {
        reason: "line {rows.line}: an earlier line gives this page other readers",
      }
    }

    if Address.read(row.url) is some(link) {
      list.audiences.get_or_insert(link, Map()).put(row.page, row.readers)
    } else {
      list.skipped_lines.push(rows.line)
    }
  }

  list
}
