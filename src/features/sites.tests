// What the drawn tests of edits to calls and their arguments share. It has no tests of its own.
import ../review { Review }
import ../samples { Texts, file_number, filled, reviewed }

// Where a call, X, stands.
pub table Setting | text: Str {
  assigned        | "vN = X"
  returned        | "return X"
  alone           | "X"
  argument        | "showN(1, X)"
  condition       | "if X > limitN: pass"
  entry           | "tN = \{'kN': [X for iN in rN]}"
}

pub type Fate = edited | forgotten | done_earlier | edited_otherwise

// In these, X is the code that's edited, Y is what stands beside it, and F is the host's name.
pub table Host | text: Str {
  first        | "F(X, Y)"
  last         | "fx.F(Y, X)"
  by_name      | "F(Y, F_of=X)"
  negated      | "F(-(X), Y)"
  key          | "F[X]"
  entry        | "\{'F': X, 0: Y}"
  operand      | "(X) % F"
}

pub table Treatment | text: Str {
  wrap              | "Decimal(X)"
  method            | "(X).upper()"
  fallback          | "(X) or ZERO"
}

// These are often alike.
pub table Argument | text: Str {
  amount           | "amount"
  value            | "value"
  unique           | "aN"
  sale_net         | "sale.net"
  credit_net       | "credit.net"
  sale_gross       | "sale.gross"
  product          | "amount * qty"
  call             | "net(aN)"
  other_call       | "gross(aN)"
  literal          | "'USD'"
}

pub table Neighbor | text: Str {
  name             | "code"
  literal          | "'USD'"
  unique           | "cN"
}

pub data Use {
  setting: Setting,
  argument: Argument,
  neighbor: Neighbor,
  fate: Fate,
  is_first: Bool,
}

// One kind of edit, which may be made in hosts of several names.
pub data Job { host: Host, treatment: Treatment }

// Returns a statement's old text and its new text.
pub fn Job.texts(self, name: Str, use: Use, number: Int) -> Texts {
  (was, now) = match use.fate {
    :edited => ("X", @treatment.text)
    :forgotten => ("X", "X")
    :done_earlier => (@treatment.text, @treatment.text)
    :edited_otherwise => ("X", "fixedN(X)")
  }

  (@statement(name, use, was, number), @statement(name, use, now, number))
}

fn Job.statement(self, name: Str, use: Use, treatment: Str, number: Int) -> Text {
  host = @host.text.replace("F", name).replace("X", treatment)
  filled(use.setting.text, number, x: filled(host, number, use.argument.text, use.neighbor.text))
}

// Reviews the uses, with each in a file of its own, numbered by its position.
pub fn Job.review(self, uses: [(Str, Use)]) -> Review {
  reviewed(List.filled_by(uses.size, at => @texts(uses[at].0, uses[at].1, at)))
}

pub fn suggested_files(found: Review) -> List<Int> {
  found.changes.flat_map(change => change.omissions.map(each => file_number(each.place))).sorted()
}

pub fn positions(uses: [(Str, Use)], wanted: fn(Str, Fate) -> Bool) -> List<Int> {
  List.filled_by(uses.size, at => at).filter(at => wanted(uses[at].0, uses[at].1.fate))
}

// Two edits with nothing in common but their host, though each may look like other edits.
pub const unlike_edits: List<Use> = [
  Use { setting: :assigned, argument: :amount, neighbor: :name, fate: :edited, is_first: false },
  Use { setting: :alone, argument: :sale_net, neighbor: :literal, fate: :edited, is_first: false },
]

// The last edit is outside convert's calls, so `amount` has a change of its own as well.
pub const narrow_and_wide: Texts = (
  "convert(amount, a)\nconvert(value, b)\nshow(amount)",
  "convert(Decimal(amount), a)\nconvert(Decimal(value), b)\nshow(Decimal(amount))",
)

// Each drawn use is edited or forgotten, either in convert or in a host of its own.
pub fn with_strays(drawn: [(Use, Bool, Bool)]) -> List<(Str, Use)> {
  unlike_edits.map(use => ("convert", use)) + drawn.map(((use, is_edited, is_stray)) => {
    name: Str = if is_stray { "strayN" } else { "convert" }
    (name, Use { ..use, fate: if is_edited { :edited } else { :forgotten } })
  })
}

// Returns the file of each suggestion, unless it's for a neighbor that looks like an argument.
pub fn suggested_arguments(found: Review) -> List<Int> {
  neighbor = samples.expression(Neighbor.literal.text)
  found.changes
    .flat_map(change => change.omissions.filter(omission => omission.place.code() != neighbor))
    .map(omission => file_number(omission.place))
}
