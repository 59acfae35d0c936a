// Lists the code that still has a change's old form, but can't be suggested because it's new or was
// edited.
part of review

// Call this once all else is listed. Every match in an unchanged file has been dealt with by then,
// so `files` are just the changed ones and the new ones.
fn list_touched(edit changes: [Change], files: [Place]) {
  var old_forms = List.filled(changes.size, List<Place>())
  for file in files {
    words = syntax.words(file.source.tokens)
    for number, change in changes {
      old_forms[number].append(search.old_forms(change.lesson.pattern, file, words))
    }
  }

  effects = changes.map(change => change.lesson.pattern.effect())
  for number in widest_first(changes) {
    var places = changes[number].unlisted(old_forms[number])
    for other, effect in effects {
      if other != number and effect == effects[number] and not places.is_empty() {
        places = changes[number].without_repeats(places, changes[other])
      }
    }

    changes[number].add_touched(places)
  }
}

// Returns the places in the change's surroundings that it doesn't list yet, even as an edit.
fn Change.unlisted(self, places: [Place]) -> List<Place> {
  listed = @omissions.map(omission => omission.place)
    + @near_misses.map(miss => miss.place)
    + @lesson.examples.map(example => example.after)

  // The end matters, since what's left of a removal starts where the next statement does.
  known = Set.of(listed.map(place => (place.position(), place.end)))
  places.filter(place => {
    not known.has((place.position(), place.end)) and @context.surrounds(place)
  })
}

fn Change.add_touched(edit self, places: [Place]) {
  // They're never suggested, and so they don't affect the exit code.
  claim identical(self, Change { ..old self, near_misses: @near_misses })

  for place in places { @near_misses.push(NearMiss { place, doubt: :touched }) }
}
