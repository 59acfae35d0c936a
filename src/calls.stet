// A call, taken apart.
import ./syntax { Place, Token }

// `name` is none for `**options`.
pub data Keyword { place: Place, name: Text?, value: Place }

// `function` is the last name in `callee`. A starred argument is one of the unnamed ones.
pub data Call {
  place: Place,
  function: Text,
  callee: Place,
  unnamed: List<Place>,
  keywords: List<Keyword>,
}

// A call such as `f(x)` or `a.f(x)` opens at this position.
spec fn starts_named_call(tokens: [Token], at: Int) -> Bool {
  tokens.get(at) is some(:open(call))
    and call.kind == "Call"
    and tokens.get(at + 1) is some(:open(callee))
    and callee.kind is "Name" | "Attribute"
}

// Returns none if the node isn't a call, or its function has no name, as in `handlers[0](a)`.
pub fn Call.of(node: Place) -> Call? {
  claim if result is some(call) { call.place == node }
  claim if starts_named_call(node.source.tokens, node.start) { result is not none }

  if node.label().kind != "Call" { return none }

  callee = node.node_at(node.start + 1)
  function = try syntax.last_name(callee.code())
  [_, unnamed, keywords] = node.children() else panic("a call has three children")
  Call {
    place: node,
    function,
    callee,
    unnamed: unnamed.children(),
    keywords: keywords.children().map(keyword => keyword_of(keyword)),
  }
}

fn keyword_of(place: Place) -> Keyword {
  [name, value] = place.children() else panic("a keyword has two children")
  Keyword { place, name: if name.role() is :absent { none } else { name.label().text }, value }
}

pub fn Call.names(self) -> List<Text> { @keywords.filter_map(keyword => copy keyword.name) }
pub fn Call.has_star(self) -> Bool { @unnamed.any(argument => is_starred(argument)) }
pub fn Call.has_double_star(self) -> Bool { @keywords.any(keyword => keyword.name is none) }

pub fn is_starred(argument: Place) -> Bool { argument.label().kind == "Starred" }

// Counts the unnamed arguments that are sure to be passed, since a starred one may be empty.
pub fn Call.fewest_unnamed(self) -> Int { @unnamed.count(argument => not is_starred(argument)) }

// Returns the calls in some code, each before those inside it.
pub fn calls_in(region: Place) -> List<Call> {
  claim every call in result {
    call.place.source == region.source and region.start <= call.place.start < region.end
  }

  // None is overlooked, or found twice.
  claim every at in region.start..region.end {
    if starts_named_call(region.source.tokens, at) { result.any(call => call.place.start == at) }
  }

  claim every at in 1..result.size { result[at - 1].place.start < result[at].place.start }

  var found = List<Call>()
  for at in region.start..region.end {
    invariant every call in found { call.place.start < at }

    if region.source.tokens[at] is :open(label)
        and label.kind == "Call"
        and Call.of(region.node_at(at)) is some(call) {
      found.push(call)
    }
  }

  found
}

// A call as it was and as it is, without any wrapper that came or went.
pub data Versions { was: Place, now: Place }

// Returns the calls that were edited when one node became another. A wrapper that holds several
// calls of the function doesn't show which of them is the old one.
pub fn edited_by(before: Place, after: Place) -> List<Versions> {
  (news, olds) = (wrapped_forms(before, after), wrapped_forms(after, before))
  var found = List<Versions>()
  if news is [now] { found.push(Versions { was: before, now }) }
  if olds is [was] { found.push(Versions { was, now: after }) }
  if news.is_empty() and olds.is_empty() and before.label().kind == "Call" {
    found.push(Versions { was: before, now: after })
  }

  found
}

// Returns each call that an edit may have wrapped or unwrapped, whether or not its arguments were
// edited too.
pub fn wrapped_calls(before: Place, after: Place) -> List<Versions> {
  wrapped_forms(before, after).map(now => Versions { was: before, now })
    + wrapped_forms(after, before).map(was => Versions { was, now: after })
}

// Says whether either node is a call, and the other holds a call of its function. That's true of
// every wrapped call, but also of `f(f(a))` to `g(f(a))`, which `wrapped_calls` takes for a
// renaming.
pub fn are_nested_calls(before: Place, after: Place) -> Bool {
  [(before, after), (after, before)].any(((call, outer)) => {
    callee_of(call) is some(callee) and not calls_inside(outer, callee).is_empty()
  })
}

// Returns the calls that `call` may have become, if it was wrapped to make `outer`.
fn wrapped_forms(call: Place, outer: Place) -> List<Place> {
  callee = callee_of(call) else return []
  if callee_of(outer) == callee { return [] }

  // `f(f(a), b)` to `g(f(a), b)` is a renaming.
  found = calls_inside(outer, callee)
  if found.is_empty() or calls_inside(call, callee).is_empty() { found } else { [] }
}

// Returns a call's function as it's spelled, even if it has no name.
fn callee_of(node: Place) -> [Token]? {
  if node.label().kind != "Call" { return none }

  node.source.tokens[node.start + 1..node.node_at(node.start + 1).end]
}

fn calls_inside(outer: Place, callee: [Token]) -> List<Place> {
  var found = List<Place>()
  for at in outer.start + 1..outer.end {
    if outer.source.tokens[at] is :open(_) and callee_of(outer.node_at(at)) == callee {
      found.push(outer.node_at(at))
    }
  }

  found
}

// Names the function of each call in some code, such as `fx.convert`. A name goes back only as far
// as its dots do, so that a long chain of calls doesn't take quadratic time.
pub fn functions_in(region: Place) -> List<Text> {
  var names = List<Text>()
  for at, token in region.code() {
    if token is :open(label) and label.kind == "Call" {
      names.push(dotted_name(region.node_at(region.start + at + 1)))
    }
  }

  names
}

fn dotted_name(callee: Place) -> Text {
  var words = List<Text>(), node = callee
  while syntax.last_name(node.code()) is some(word) {
    words.push(word)
    if node.label().kind == "Name" { break }
    node = node.node_at(node.start + 1)
  }

  words.reversed().join(".")
}

pub fn spelling(call: Place) -> List<Token> { callee_of(call) else panic("it's a call") }

// Says whether the other code begins with this code, apart from the arguments of their calls.
pub fn are_alike_outside(code: Place, other: Place) -> Bool {
  var at = code.start, other_at = other.start
  while at < code.end {
    token = code.source.tokens[at]
    if token != other.source.tokens[other_at] { return false }

    is_arguments = token is :open(label)
      and label.role is :list
      and code.node_at(at).parent() is some(parent)
      and parent.label().kind == "Call"
    if is_arguments {
      (at, other_at) = (code.node_at(at).end, other.node_at(other_at).end)
    } else {
      (at, other_at) = (at + 1, other_at + 1)
    }
  }

  true
}

// Says whether one statement assigns a call of the other's to a variable, and is followed by the
// rest of it, as `y = f(b)` and `x = pay(y)` are for `x = pay(f(a))`.
pub fn are_split(one: Place, other: Place) -> Bool {
  [(one, other), (other, one)].any(((assignment, joined)) => {
    variable = assignment.variable() else return false
    callee = assignment.children().filter_map(child => callee_of(child)).first() else return false
    tokens = joined.source.tokens[..]
    calls_inside(joined, callee).any(call => {
      rest = tokens[joined.start..call.start] + variable.code() + tokens[call.end..joined.end]
      assignment.source.tokens[assignment.end..].starts_with(rest)
    })
  })
}
