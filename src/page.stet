// What's kept of a page that a link led to.
import ./address { Address }
import ./profile { Profile }

pub data Page {
  landing: Address,  // Where the link ended up, after any redirects.
  profile: Profile,
}

pub fn Page.of(landing: Address, text: Str) -> Page { Page { landing, profile: Profile.of(text) } }
