// Notices addresses that used to be different pages, and now all lead to one.
import graph { UnionFind }
import ./address { Address }
import ./page { Page }

const pages_in_a_collapse = 3

// A link, and the page that it leads to now.
pub data Arrival { address: read Address, approved: read Page?, page: read Page }

// A site may redirect its lost pages to one address, or serve the same text at each of them.
pub type Crowds {
  by_landing: Map<Text, Crowd> = Map(),
  by_text: Map<Text, Crowd> = Map(),
  moved_onto: Set<Text> = Set(),  // The places that some link has moved to.
}

// Links that were approved at the same place, or with the same text, were always one page.
type Crowd {
  former_names: Map<Text, Size> = Map(),  // A number for each place and each fingerprint.
  same_page: UnionFind = UnionFind(),
  former_pages: Int = 0,
  landings: Set<Text> = Set(),
}

pub fn Crowds.new() -> Crowds { Crowds {} }

pub fn Crowds.add(edit self, arrival: Arrival) {
  place = arrival.page.landing.place()
  if arrival.has_moved() { @moved_onto.add(place) }
  @by_landing.get_or_insert(place, Crowd {}).add(arrival)
  if arrival.page.fingerprint is some(text) { @by_text.get_or_insert(text, Crowd {}).add(arrival) }
}

// If this link is part of a collapse, returns how many pages have become one.
pub fn Crowds.collapse_of(self, arrival: Arrival) -> Int? {
  place = arrival.page.landing.place()
  var pages = 0
  if arrival.has_moved() and @by_landing.get(place) is some(crowd) { pages = crowd.former_pages }

  // The page that others have moved onto is still itself, unless its text is served all over.
  is_itself = not arrival.has_moved() and @moved_onto.has(place)
  if arrival.page.fingerprint is some(text)
      and @by_text.get(text) is some(crowd)
      and (not is_itself or crowd.landings.size >= pages_in_a_collapse) {
    pages = max(pages, crowd.former_pages)
  }

  if pages >= pages_in_a_collapse { pages } else { none }
}

fn Crowd.add(edit self, arrival: Arrival) {
  @landings.add(arrival.page.landing.place())
  place = @number_of(arrival.former_place())
  text = @number_of(arrival.approved?.fingerprint else return)
  if @same_page.union(place, text) { @former_pages -= 1 }
}

// A new name counts as a page of its own until it's joined to another.
fn Crowd.number_of(edit self, name: Str) -> Size {
  if not @former_names.has(name) { @former_pages += 1 }
  @former_names.get_or_insert(name, @former_names.size)
}

pub fn Arrival.has_moved(self) -> Bool { @page.landing.place() != @former_place() }

fn Arrival.former_place(self) -> Text {
  claim if @approved is some(version) { result == version.landing.place() }

  (@approved?.landing else @address).place()
}
