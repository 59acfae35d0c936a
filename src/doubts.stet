import ./syntax { Place }

// Why a place that resembles the examples gets no suggestion.
pub table Doubt      | text: Str {
  other_surroundings | "its surroundings differ"
  other_call         | "it's called in another way"
  broken             | "the replacement wouldn't be valid here"
  echo               | "it may be the result of an edit"
  touched            | "it's new or was edited, and still has the old form"
}

pub data NearMiss { place: Place, doubt: Doubt }
