// A change is a lesson, with the places that still need it. This searches the code for them.
part of review

pub type Change {
  pub readonly lesson: Lesson,
  pub readonly context: Context,
  pub readonly omissions: List<Omission> = [],
  pub readonly near_misses: List<NearMiss> = [],
}
  // A suggestion comes from the pattern that it's listed under.
  claim every omission in @omissions { search.is_faithful(omission, @lesson.pattern) }

// The change has a suggestion or a near miss at this position in the file.
spec fn lists(change: Change, source: Frozen<Source>, start: Int) -> Bool {
  change.omissions.any(it => it.place.source == source and it.place.start == start)
    or change.near_misses.any(it => it.place.source == source and it.place.start == start)
}

fn search_file(edit changes: [Change], parts: [Untouched], additions: [Place]) {
  words = syntax.words(parts[0].now.source.tokens)
  for edit change in changes {
    change.search(parts, additions, words)
    if change.lesson.callee() is some(callee) and words.has(callee) {
      for place in search.other_calls(change.lesson.pattern, callee, parts) {
        change.near_misses.push(NearMiss { place, doubt: :other_call })
      }
    }
  }
}

// Searches the untouched parts of one file, which has these words.
fn Change.search(edit self, parts: [Untouched], additions: [Place], words: Set<Str>) {
  proved require parts.size > 0
  proved require every token in parts[0].now.source.tokens {
    if syntax.word_of(token) is some(word) { words.has(word) }
  }

  // Whatever was missed is listed.
  claim every part in parts {
    every start: Int, values: Values {
      if part.now.source == parts[0].now.source
          and search.is_missed(@lesson.pattern, values, part, start, additions) {
        lists(self, part.now.source, start)
      }
    }
  }

  // Most files lack a word that a pattern needs, which saves trying it at every node.
  if not template.words(@lesson.pattern.before).all(word => words.has(word)) {
    prove every part in parts {
      every start: Int, values: Values {
        if part.now.source == parts[0].now.source
            and search.would_change(@lesson.pattern, values, part.now, start) {
          false
        }
      }
    } by {
      template.match_has_words(
        @lesson.pattern.before, values, part.now.source.tokens, start, part.now.end,
      )
    }

    return
  }

  found = search.omissions(@lesson.pattern, parts, additions)
  for at, omission in found {
    invariant @lesson == old @lesson
    invariant every earlier in found[..at] {
      lists(self, earlier.place.source, earlier.place.start)
    }

    @add(omission)
  }
}

// What's inside these arguments has been searched already, so only a match of a whole one is added.
fn Change.search_arguments(edit self, arguments: [Untouched]) {
  claim identical(@lesson, old @lesson)

  for _, parts in arguments.group_by(part => part.now.source.name) {
    starts = Set.of(parts.map(part => part.now.start))
    for omission in search.omissions(@lesson.pattern, parts, []) {
      if starts.has(omission.place.start) { @add(omission) }
    }
  }
}

fn Change.add(edit self, take omission: Omission) {
  proved require search.is_faithful(omission, @lesson.pattern)
  claim identical(@lesson, old @lesson)

  if not @context.surrounds(omission.place) {
    @near_misses.push(NearMiss { place: omission.place, doubt: :other_surroundings })
  } else if stars.disturbs(@lesson.pattern, omission.place.code())
      or @context.miscounts(omission.place)
      or @lesson.harms_kept_argument(omission.place.code()) {
    @near_misses.push(NearMiss { place: omission.place, doubt: :other_call })
  } else if excerpt.breaks(omission.place, omission.replacement) {
    @near_misses.push(NearMiss { place: omission.place, doubt: :broken })
  } else {
    @omissions.push(omission)
  }
}

// Makes near misses of the suggestions in code that was probably `edited`.
fn Change.doubt(edit self, edited: Set<Position>) {
  for omission in @omissions {
    if edited.has(omission.place.position()) {
      @near_misses.push(NearMiss { place: omission.place, doubt: :echo })
    }
  }

  @omissions.retain(omission => not edited.has(omission.place.position()))
}

fn Change.finish(edit self, wraps: Wraps) {
  @search_arguments(wraps.arguments_of(@lesson))
  wraps.drop_finished(@lesson, edit @omissions)
  @omissions.sort_by(omission => omission.place.position())
}

// One place missed in twelve is likelier to be an oversight than ten are, so it comes first. A
// finished change needs no attention, and comes last.
fn Change.rank(self) -> (Bool, F64) {
  (@omissions.is_empty(), F64(@omissions.size) / F64(@lesson.examples.size))
}
