// The line under an activity's title.
import ../../share/listing { Listing }
import ../../share/queue { Places }
import ../../share/terms { AgeRange }
import ./dates

// When and where it runs, whom it's for, and how many.
pub fn summary_of(activity: Listing) -> Text {
  terms = activity.terms
  "{dates.describe(terms.schedule)} · {terms.place}{limits_of(terms.age_range, activity.places)}"
}

// This is empty if it's open to all.
pub fn limits_of(range: AgeRange, places: Places?) -> Text {
  ages_of(range)
    + if places is some(count) { " · {count.with_noun("place", "places")}" } else { "" }
}

fn ages_of(range: AgeRange) -> Text {
  match (range.youngest, range.oldest) {
    (none, none) => ""
    (some(youngest), none) => " · Ages {youngest} and over"
    (none, some(oldest)) => " · Ages up to {oldest}"
    (some(youngest), some(oldest)) if youngest == oldest => " · Age {oldest}"
    (some(youngest), some(oldest)) => " · Ages {youngest} to {oldest}"
  }
}
