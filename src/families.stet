// A family is the edits that do the same thing in hosts of one name. However alike some of them
// look, they're one change.
part of learn

// `held` has the differences in the lesson's examples.
type Family { lesson: Lesson, held: Set<Int> }

// Edits with the same action are grouped first, so that no odd edit can draw one of them away.
fn families_in(edits: [Edit]) -> List<Family> {
  var families = List<Family>()
  for _, in_host in hosts.hosted(edits).group_by(found => found.host) {
    var groups = List<Group>()
    for _, alike in in_host.group_by(found => found.action) {
      groups.append(merged(alike.map(found => Group.of([found.whole]))))
    }

    for group in merged(groups) {
      lesson = group.lesson() else continue
      families.push(Family { lesson, held: differences_in(group.examples) })
    }
  }

  families
}

// An edit may have several hosts, so this leaves out each family that's part of another, and then
// each that the others cover between them. Those of a call's argument are the last to go.
fn without_spares(families: [Family]) -> List<Family> {
  candidates = families
    .filter(family => not families.any(other => family.is_part_of(other)))
    .sorted_by(it => (it.lesson.callee() is not none, it.lesson.is_wide(), it.held.size))

  var holders = Map<Int, Int>()
  for family in candidates {
    for at in family.held { holders.increment(at) }
  }

  var needed = List<Family>()
  for family in take candidates {
    if family.held.any(at => holders[at] == 1) {
      needed.push(family)
    } else {
      for at in family.held { holders[at] -= 1 }
    }
  }

  needed
}

fn Family.is_part_of(self, other: Family) -> Bool {
  @held.size < other.held.size and other.held.has_all(@held)
}
