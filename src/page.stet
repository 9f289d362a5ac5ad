// What's kept of a page that a link led to.
import fnv
import ./address { Address }
import ./phrases { Prose }
import ./profile { Profile }
import ./words

pub data Page {
  landing: Address,  // Where the link ended up, after any redirects.
  profile: Profile,
  fingerprint: Text?,  // A hash of all its words, or none if its profile is blank.
  error_phrases: List<Text>,
  sale_phrases: List<Text>,
}

// As much of a page as a collapse goes by.
pub data Spot { landing: Address, fingerprint: Text? }

pub fn Page.spot(self) -> Spot { Spot { landing: @landing, fingerprint: @fingerprint } }

// `via` has the addresses that redirected to it.
pub fn Page.of(landing: Address, text: Str, via: [Address] = []) -> Page {
  claim result.landing == landing and identical(result.profile, Profile.of(words.split(text)))
  claim (result.fingerprint is none) == result.profile.is_blank()

  page_words = words.split(text)
  prose = Prose.of(page_words)
  profile = Profile.of(page_words)
  Page {
    landing,
    profile,
    fingerprint: if profile.is_blank() { none } else { fnv.hash_64(prose.spaced).hex(16) },
    error_phrases: prose.error_phrases(),
    sale_phrases: prose.sale_phrases(site_names(landing, via)),
  }
}

// A parked domain often redirects, to a subdomain or a broker, before it says that it's for sale.
fn site_names(landing: Address, via: [Address]) -> List<Text> {
  var names = Set<Text>()
  names.add(landing.site())
  names.add(landing.domain())
  for address in via { names.add(address.domain()) }
  names.keys()
}
