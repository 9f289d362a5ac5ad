// All that's remembered between runs.
import json { Json }
import ./address { Address }
import ./citations { Audience }
import ./link { Link }

pub type Ledger {
  pub readonly cited: Map<Address, Audience> = Map(),

  // Every link that has ever been cited, so that an incomplete list can't cost an approval.
  pub readonly links: Map<Address, Link> = Map(),
}

pub Ledger is Json { is_saved = true }

pub fn Ledger.new() -> Ledger { Ledger {} }

// Replaces the list of citations.
pub fn Ledger.cite(edit self, take audiences: Map<Address, Audience>) {
  for address, _ in audiences {
    if not @links.has(address) { @links[address] = Link() }
  }

  @cited = audiences
}
