// `*pair` may be any number of arguments or items, so a blank that takes it for one misjudges both
// it and the unnamed ones after it.
import ./pattern { Pattern }
import ./syntax { Token }
import ./template { Piece, Values }

// A call, a list, a tuple or a set that a template spells out. A call's `items` are its unnamed
// arguments. `tail` is the items from the first starred one that a blank takes for one.
data Series {
  kind: Text,
  function: Text?,
  items: List<Token>,
  tail: List<Token>?,
  is_in_call: Bool,
  is_in_brackets: Bool,
}

fn Series.is_call(self) -> Bool { @kind == "Call" }

// Says whether applying the pattern to this code would alter a tail, or put something after it.
pub fn disturbs(pattern: Pattern, code: [Token]) -> Bool {
  if not code.any(token => is_star(token)) { return false }

  values = values_in(pattern.before, code)
  olds = series_in(pattern.before, values, code)
  rewrite = pattern.apply(code) else panic("the pattern fits")
  news = series_in(pattern.after, values, rewrite.replacement)
  any at in 0..olds.size {
    olds[at].tail is some(tail) and not heirs(at, olds, news).any(it => it.items.ends_with(tail))
  }
}

// Returns the tails in some code that the template fits.
pub fn tails(pieces: [Piece], code: [Token]) -> List<List<Token>> {
  series_in(pieces, values_in(pieces, code), code).filter_map(series => copy series.tail)
}

// Returns what the old series at this position may have become. If it was renamed, an inner one is
// taken for a wrapper, as `Decimal` is in `exchange(a, Decimal(*rest))`, unless the old one had
// several items and that has them all.
fn heirs(at: Int, olds: [Series], news: [Series]) -> List<Series> {
  own = olds[at]
  namesakes = namesakes_of(own, news)
  if own.is_call() and not namesakes.is_empty() { return namesakes }

  // Lists have no names, so they're told apart by their order.
  if namesakes.size == namesakes_of(own, olds).size {
    return [namesakes[namesakes_of(own, olds[..at]).size]]
  }

  has_several = syntax.siblings(own.items).size > 1
  news.filter(it => {
    is_new = if it.is_call() {
      namesakes_of(it, olds).is_empty()
    } else {
      not own.is_call() and namesakes_of(it, olds).size != namesakes_of(it, news).size
    }

    is_inner = (it.is_call() and it.is_in_call) or (not own.is_call() and it.is_in_brackets)
    is_new and (not is_inner or (has_several and it.items.ends_with(own.items)))
  })
}

fn namesakes_of(series: Series, others: [Series]) -> List<Series> {
  others.filter(it => it.kind == series.kind and it.function == series.function)
}

fn is_star(token: Token) -> Bool { token is :open(label) and label.kind == "Starred" }

fn values_in(pieces: [Piece], code: [Token]) -> Values {
  (template.fit(pieces, code) else panic("the template fits")).values
}

// `code` is the template, filled with the values.
fn series_in(pieces: [Piece], values: Values, code: [Token]) -> List<Series> {
  var starts = List<Int>(), stars = List<Int>(), at = 0
  for piece in pieces {
    if piece is :fixed(:open(label)) and label.kind is "Call" | "List" | "Tuple" | "Set" {
      starts.push(at)
    }

    if piece is :blank(_, :one) and is_star(code[at]) { stars.push(at) }
    at += if piece is :blank(number, _) { values[number].size } else { 1 }
  }

  var found = List<Series>(), call_end = 0, brackets_end = 0
  for start in starts {
    kind = syntax.label_of(code[start..]).kind
    children = syntax.siblings(code[start + 1..])
    (skipped, items) = if kind == "Call" {
      (children[0].size, children[1])
    } else {
      (0, children[0])
    }

    first = start + 1 + skipped + 1
    end = first + items.size - 2
    star = stars.first_where(it => first <= it < end and is_balanced(code[first..it]))
    found.push(Series {
      kind,
      function: syntax.callee_name(code[start..]),
      items: code[first..end],
      tail: star.map(it => copy code[it..end]),
      is_in_call: start < call_end,
      is_in_brackets: start < brackets_end,
    })

    edit outer_end = if kind == "Call" { call_end } else { brackets_end }
    outer_end = max(outer_end, start + 1 + children.sum(child => child.size))
  }

  found
}

fn is_balanced(code: [Token]) -> Bool { 2 * code.count(token => token is :close) == code.size }
