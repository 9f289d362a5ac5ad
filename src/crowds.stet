// Notices addresses that used to be different pages, and now all lead to one.
import ./address { Address }
import ./page { Page }

const pages_in_a_collapse = 3

// A link, and the page that it leads to now.
pub data Arrival { address: read Address, approved: read Page?, page: read Page }

// A site may redirect its lost pages to one address, or serve the same text at each of them.
pub type Crowds { by_landing: Map<Text, Crowd> = Map(), by_text: Map<Text, Crowd> = Map() }

type Crowd {
  former_places: Set<Text> = Set(),
  former_texts: Set<Text> = Set(),
  landings: Set<Text> = Set(),
}

pub fn Crowds.new() -> Crowds { Crowds {} }

pub fn Crowds.add(edit self, arrival: Arrival) {
  @by_landing.get_or_insert(arrival.page.landing.place(), Crowd {}).add(arrival)
  if arrival.page.fingerprint is some(text) { @by_text.get_or_insert(text, Crowd {}).add(arrival) }
}

// If this link is part of a collapse, returns how many pages have become one.
pub fn Crowds.collapse_of(self, arrival: Arrival) -> Int? {
  var pages = 0

  // The page that the others have collapsed onto is still itself.
  if arrival.has_moved() and @by_landing.get(arrival.page.landing.place()) is some(crowd) {
    pages = crowd.former_pages()
  }

  if arrival.page.fingerprint is some(text) and @by_text.get(text) is some(crowd) {
    pages = max(pages, min(crowd.former_pages(), crowd.landings.size))
  }

  if pages >= pages_in_a_collapse { pages } else { none }
}

fn Crowd.add(edit self, arrival: Arrival) {
  @former_places.add(arrival.former_place())
  @former_texts.add(arrival.approved?.fingerprint else arrival.former_place())
  @landings.add(arrival.page.landing.place())
}

// Links that were approved at the same place, or with the same text, were always one page.
fn Crowd.former_pages(self) -> Int { min(@former_places.size, @former_texts.size) }

pub fn Arrival.has_moved(self) -> Bool { @page.landing.place() != @former_place() }

fn Arrival.former_place(self) -> Text {
  claim if @approved is some(version) { result == version.landing.place() }

  (@approved?.landing else @address).place()
}
