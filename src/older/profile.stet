// What a profile needs if it was saved when only English common words were left out. No profile
// that this release makes is cut short.
part of profile

pub Profile is Json {
  version = 2

  // A full profile is cut short if it loses words, since the page may have had others to take their
  // places.
  fn upgrade(take old: ProfileV1) -> Profile {
    var counts = take old.counts
    was_full = counts.size >= max_words
    counts.retain((word, _) => not words.is_common(word))
    is_cut_short = was_full and counts.size < max_words
    Profile { counts, is_cut_short }
  }
}

data ProfileV1 { counts: Map<Text, Count> }

pub ProfileV1 is Json

// The words that can fairly be compared with another profile's. If that was cut short, they're only
// as many as it has, or an unchanged page would seem to have gained the rest.
fn Profile.as_far_as(self, other: Profile) -> Profile {
  claim never panics
  claim if not other.is_cut_short { identical(result, self) }
  claim if other.is_cut_short {
    result.counts.entry_list() == @counts.entry_list().first_items(other.counts.size)
  }

  if not other.is_cut_short or @counts.size <= other.counts.size { return self }
  kept = @counts.entry_list().first_items(other.counts.size)
  Profile { counts: Map.of(kept, entry => (entry.key, entry.value)), is_cut_short: true }
}

fn older_drift(before: Profile, after: Profile) -> Percent {
  difference(before.as_far_as(after), after.as_far_as(before))
}

fn older_words_not_in(profile: Profile, other: Profile) -> List<Text> {
  missing_words(profile.as_far_as(other), other.as_far_as(profile))
}

// Such a profile has nothing to be compared by.
spec fn is_cut_to_nothing(profile: Profile) -> Bool { profile.is_cut_short and profile.is_blank() }
