// A call, taken apart.
import ./syntax { Place }

// `name` is none for `**options`.
pub data Keyword { place: Place, name: Text?, value: Place }

// `function` is the last name in `callee`. A starred argument is one of the unnamed ones.
pub data Call {
  place: Place,
  function: Text,
  callee: Place,
  unnamed: List<Place>,
  keywords: List<Keyword>,
}

// Returns none if the node isn't a call, or its function has no name, as in `handlers[0](a)`.
pub fn Call.of(node: Place) -> Call? {
  if node.label().kind != "Call" { return none }

  function = try syntax.callee_name(node.code())
  [callee, unnamed, keywords] = node.children() else panic("a call has three children")
  Call {
    place: node,
    function,
    callee,
    unnamed: unnamed.children(),
    keywords: keywords.children().map(keyword => keyword_of(keyword)),
  }
}

fn keyword_of(place: Place) -> Keyword {
  [name, value] = place.children() else panic("a keyword has two children")
  Keyword { place, name: if name.role() is :absent { none } else { name.label().text }, value }
}

pub fn Call.names(self) -> List<Text> { @keywords.filter_map(keyword => copy keyword.name) }
pub fn Call.has_star(self) -> Bool { @unnamed.any(argument => argument.label().kind == "Starred") }
pub fn Call.has_double_star(self) -> Bool { @keywords.any(keyword => keyword.name is none) }

// Returns the calls in some code, each before those inside it.
pub fn calls_in(region: Place) -> List<Call> {
  var found = List<Call>()
  for at in region.start..region.end {
    if region.source.tokens[at] is :open(label)
        and label.kind == "Call"
        and Call.of(region.node_at(at)) is some(call) {
      found.push(call)
    }
  }

  found
}
