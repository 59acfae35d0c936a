import ./syntax { Place, Token }

// Nodes, by their syntax. It's for finding where code that reads as it did came from, or went.
pub type Copies { by_code: Map<[Token], List<Place>> }

// Has every statement in these nodes, at any depth.
pub fn Copies.of_statements(nodes: [Place]) -> Copies {
  var copies = Copies { by_code: Map() }
  for outer in nodes {
    code = outer.code()
    for at, token in code {
      if token is :open(label) and label.role is :statement {
        node = outer.node_at(outer.start + at)
        copies.by_code.get_or_insert(code[at..at + node.code().size], []).push(node)
      }
    }
  }

  copies
}

pub fn Copies.of(nodes: [Place]) -> Copies {
  var copies = Copies { by_code: Map() }
  for node in nodes { copies.by_code.get_or_insert(node.code(), []).push(node) }
  copies
}

pub fn Copies.like(self, node: Place) -> [Place] { @by_code.get(node.code()) else [] }

// Uses up a copy, since each accounts for just one node on the other side.
pub fn Copies.take_one(edit self, node: Place) -> Place? {
  edit copies = @by_code.get(node.code()) else return none
  copies.pop()
}
