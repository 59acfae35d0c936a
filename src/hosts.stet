// Finds the named code that edits were made in: the call of `convert`, `rates[…]` or `total = …`.
import ./compare { Edit }
import ./syntax { Place, Token }
import ./template

// `name` is the last word of the code that names the host, and `name_kind` tells `f` from `a.f`.
pub data Host { root: Token, name: Text, name_kind: Text }

// Edits with the same action put the same wrapper, or none, at the same position in their host.
pub data Action { position: Int?, wrapper: List<Token>? }

// `whole` is an edit of the host itself.
pub data Hosted { whole: Edit, host: Host, action: Action }

// Each edit is in its nearest host, and in its nearest call if that's further out. A call is also
// the host of an edit that's made to it directly.
pub fn hosted(edits: [Edit]) -> List<Hosted> {
  var found = List<Hosted>()
  for nest in compare.nests(edits) {
    // A heading whose block changed as well has no one edit inside it.
    if not nest[0].is_tight { continue }

    var needs_host = true
    for whole in nest {
      if (is_call(whole) or (needs_host and not whole.is_tight)) and host_of(whole) is some(host) {
        action = Action { position: changed_position(whole), wrapper: nest[0].wrapper() }
        found.push(Hosted { whole, host, action })
        if not whole.is_tight { needs_host = false }
      }

      // `f(a)` to `f(a, day)` is about f, whatever its result is passed to.
      if reworks_call(whole) { break }
    }
  }

  found
}

fn is_call(whole: Edit) -> Bool { whole.before.label().kind == "Call" }

// A call is named by its function, and other code by its first unchanged item that names something.
fn host_of(whole: Edit) -> Host? {
  changed = changed_position(whole)
  for at, item in items(whole.before) {
    if at == changed and not is_call(whole) { continue }

    words = item.code().filter_map(token => syntax.word_of(token))
    name = words.last_where(word => not template.is_common_literal(word)) else continue
    return Host { root: whole.before.code()[0], name, name_kind: item.label().kind }
  }

  none
}

// Returns the position of the item that holds all that changed, if one does.
fn changed_position(whole: Edit) -> Int? {
  if whole.is_tight { return none }

  news = items(whole.after)
  for at, item in items(whole.before) {
    if item.code() != news[at].code() { return at }
  }

  none
}

// Returns a node's children, with each list's items in the list's place, and without its blocks.
fn items(node: Place) -> List<Place> {
  node.children().flat_map(child => match child.role() {
    :list => child.children()
    :block => []
    else => [child]
  })
}

// Says whether a call was changed, and not just wrapped or replaced by something unrelated.
fn reworks_call(whole: Edit) -> Bool {
  is_call(whole)
    and whole.wrapped() is none
    and syntax.words(whole.before.code()).has_any(syntax.words(whole.after.code()))
}
