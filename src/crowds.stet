// Notices addresses that used to be different pages, and now all lead to one.
import graph { UnionFind }
import ./address { Address }
import ./page { Page, Spot }

const pages_in_a_collapse = 3

// A link, and the page that it leads to now.
pub data Arrival { address: read Address, approved: read Page?, spot: Spot }

// A site may redirect its lost pages to one address, or serve the same text at each of them.
pub type Crowds {
  by_landing: Map<Text, Crowd> = Map(),
  by_text: Map<Text, Crowd> = Map(),
  moved_onto: Set<Text> = Set(),  // The places that some link has moved to.
}

type Crowd { former_pages: Set<Size> = Set(), landings: Set<Text> = Set() }

pub fn Crowds.of(arrivals: [Arrival]) -> Crowds {
  var crowds = Crowds {}
  for at, former_page in former_pages(arrivals) {
    arrival = arrivals[at]
    place = arrival.spot.landing.place()
    if arrival.has_moved() { crowds.moved_onto.add(place) }
    crowds.by_landing.get_or_insert(place, Crowd {}).add(former_page, place)
    if arrival.spot.fingerprint is some(text) {
      crowds.by_text.get_or_insert(text, Crowd {}).add(former_page, place)
    }
  }

  crowds
}

// Numbers the page that each link used to be. Links that were approved at the same place, or with
// the same text, were always one page.
fn former_pages(arrivals: [Arrival]) -> List<Size> {
  var same_page = UnionFind(), first_at = Map<Text, Size>(), first_with = Map<Text, Size>()
  for at, arrival in arrivals {
    _ = same_page.union(at, first_at.get_or_insert(arrival.former_place(), at))
    if arrival.approved?.fingerprint is some(text) {
      _ = same_page.union(at, first_with.get_or_insert(text, at))
    }
  }

  same_page.labels(arrivals.size)
}

// If this link is part of a collapse, returns how many pages have become one.
pub fn Crowds.collapse_of(self, arrival: Arrival) -> Int? {
  place = arrival.spot.landing.place()
  var pages = 0
  if arrival.has_moved() and @by_landing.get(place) is some(crowd) {
    pages = crowd.former_pages.size
  }

  // The page that others have moved onto is still itself, unless its text is served all over.
  is_itself = not arrival.has_moved() and @moved_onto.has(place)
  if arrival.spot.fingerprint is some(text)
      and @by_text.get(text) is some(crowd)
      and (not is_itself or crowd.landings.size >= pages_in_a_collapse) {
    pages = max(pages, crowd.former_pages.size)
  }

  if pages >= pages_in_a_collapse { pages } else { none }
}

// Whether this link counts toward a collapse, as even the page that the others have moved onto
// does.
pub fn Crowds.counts(self, arrival: Arrival) -> Bool {
  (@by_landing.get(arrival.spot.landing.place()) is some(crowd) and crowd.is_collapse())
    or (arrival.spot.fingerprint is some(text)
      and @by_text.get(text) is some(same)
      and same.is_collapse())
}

fn Crowd.is_collapse(self) -> Bool { @former_pages.size >= pages_in_a_collapse }

fn Crowd.add(edit self, former_page: Size, landing: Str) {
  @former_pages.add(former_page)
  @landings.add(landing)
}

pub fn Arrival.has_moved(self) -> Bool { @spot.landing.place() != @former_place() }

fn Arrival.former_place(self) -> Text {
  claim if @approved is some(version) { result == version.landing.place() }

  (@approved?.landing else @address).place()
}
