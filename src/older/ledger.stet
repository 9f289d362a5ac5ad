// What a ledger needs if an earlier release saved it. In one that this release began, nothing here
// changes an answer. link.stet and profile.stet in this folder have the rest.
part of ledger

import ../link { has_doubted_in_hindsight }
import ../page { Page }

// When 304s were new, a sale or a move that a later line replaced was kept as the link's last page,
// but raised no doubt. This runs as each ledger is loaded.
pub fn Ledger.recover_doubts(edit self) {
  claim identical(@cited, old @cited)
  claim every address, was in old @links {
    @links.get(address) is some(now) and has_recovered(address, was, now)
  }

  for address, edit link in @links {
    if link.last_page() is some(page) and link.is_doubted_for(address, page) {
      link.doubt_in_hindsight()
    }
  }
}

spec fn has_recovered(address: Address, was: Link, now: Link) -> Bool {
  is_doubted = was.last_page() is some(page) and was.is_doubted_for(address, page)
  if is_doubted { has_doubted_in_hindsight(was, now) } else { identical(now, was) }
}

// The first release gave no strike for a page on another site, so such a link can be `unapproved`.
fn is_unstruck_move(cited: Address, page: Page) -> Bool { not page.landing.is_on_site_of(cited) }
