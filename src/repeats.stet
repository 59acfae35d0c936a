// Several changes with one effect may fit the same argument, as `amount` to `Decimal(amount)` and
// `convert($1)` to `convert(Decimal($1))` do. It's listed once, under the best wide one.
part of review

// The arguments that other changes list, as a wide change sees them or as a narrow one does. Each
// is given by its span, which is the tokens that would be altered.
type Listed { is_for_wide: Bool, taken: Set<Position> = Set() }

// A wide change keeps the calls inside a listed argument, and a narrow one keeps nothing there.
fn Listed.add(edit self, span: Place) {
  if @is_for_wide { @taken.add(span.position()) } else { @taken.extend(span.positions()) }
}

fn Listed.has(self, span: Place) -> Bool { @taken.has(span.position()) }

// Returns the changes' numbers, with the one that gets a shared argument first.
fn widest_first(changes: [Change]) -> List<Int> {
  List.filled_by(changes.size, at => at).sorted_by(at => {
    lesson = changes[at].lesson
    (not lesson.is_wide(), lesson.callee() is none, -lesson.examples.size)
  })
}

// A suggestion gives way only to that of a wide change.
fn drop_repeated_omissions(edit changes: [Change]) {
  for _, numbers in widest_first(changes).group_by(at => changes[at].lesson.pattern.effect()) {
    var for_wide = Listed { is_for_wide: true }, for_narrow = Listed { is_for_wide: false }
    for number in numbers {
      edit change = changes[number]
      if change.lesson.is_wide() {
        change.omissions.retain(omission => not for_wide.has(omission.rewritten()))
        for span in change.omissions.map(omission => omission.rewritten()) {
          for_wide.add(span)
          for_narrow.add(span)
        }
      } else {
        change.omissions.retain(omission => not for_narrow.has(omission.rewritten()))
      }
    }
  }
}

// Leaves out the touched places that another change with the same effect lists in any way. One of
// the two changes has to be wide.
fn Change.without_repeats(self, places: [Place], other: Change) -> List<Place> {
  is_wide = @lesson.is_wide()
  if not is_wide and not other.lesson.is_wide() { return copy places }

  // If the two explain some of the same edits, an argument that the other finished is done.
  var spans = other.listed_spans()
  if differences_in(@lesson.examples).has_any(differences_in(other.lesson.examples)) {
    spans.append(other.lesson.examples.map(it => it.after.span_unlike(it.before.code())))
  }

  // An insertion's span is empty. Here, unlike for suggestions, it takes the token that follows.
  var listed = Listed { is_for_wide: is_wide }
  for span in spans {
    listed.add(Place { ..span, end: max(span.end, span.start + 1) })
  }

  places.filter(place => not listed.has(@span_at(place) else panic("the pattern fits")))
}

// Returns the span of each suggestion and near miss.
fn Change.listed_spans(self) -> List<Place> {
  @omissions.map(omission => omission.rewritten())
    + @near_misses.filter_map(miss => @span_at(miss.place))
}

fn Change.span_at(self, place: Place) -> Place? {
  place.span_unlike((try @lesson.pattern.apply(place.code())).replacement)
}
