// What's kept of a page that a link led to.
import ./address { Address }
import ./phrases { Prose }
import ./profile { Profile }
import ./words

pub data Page {
  landing: Address,  // Where the link ended up, after any redirects.
  profile: Profile,
  error_phrases: List<Text>,
  sale_phrases: List<Text>,
}

pub fn Page.of(landing: Address, text: Str) -> Page {
  page_words = words.split(text)
  prose = Prose.of(page_words)
  Page {
    landing,
    profile: Profile.of(page_words),
    error_phrases: prose.error_phrases(),
    sale_phrases: prose.sale_phrases(landing.site()),
  }
}
