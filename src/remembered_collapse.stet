// What a link remembers of a collapse. While it brings real pages, its problem says all there is to
// say. A failed fetch takes the place of that, so then it's held in two fields that the saved form
// keeps apart: `held_spot` for any link that counted toward the collapse, and
// `interrupted_collapse` as well if it had a strike for that. Only the methods here read or write
// them.
part of link

import format { Flat }

// The page that a link has collapsed onto, and how many pages had become it.
pub data Collapse { pages: Int, onto: Flat<Spot> }

pub fn Collapse.spot(self) -> read Spot { @onto.value }

// The collapse that the link had a strike for when it last brought a real page.
pub fn Link.collapse(self) -> Collapse? {
  if @interrupted_collapse is some(collapse) { return collapse }
  some(:collapsed(pages, landing)) = @strikes.problem() else return none
  fingerprint = if @latest?.outcome is some(:page(seen)) { seen.fingerprint } else { none }
  Collapse { pages, onto: Flat(Spot { landing, fingerprint }) }
}

// Where the link is known to count toward a collapse, with or without a strike for it.
pub fn Link.spot_in_collapse(self) -> Spot? {
  if @held_spot is some(spot) { return spot }
  (try @collapse()).spot()
}

// Called before a failed fetch is recorded. It takes all the links to tell where this one counts,
// so `spot` comes from a survey of them.
fn Link.hold_collapse(edit self, spot: Spot?) {
  @interrupted_collapse = @collapse()
  @held_spot = spot
}

fn Link.forget_collapse(edit self) {
  @interrupted_collapse = none
  @held_spot = none
}
