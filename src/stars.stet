// `*pair` may be any number of arguments, so a blank that takes it for one misjudges both it and
// the unnamed arguments after it.
import ./pattern { Pattern }
import ./syntax { Token }
import ./template { Piece, Values }

// A call that a template spells out. `tail` is its unnamed arguments, from the first starred one
// that a blank takes for one. It `is_inner` if it's inside another such call.
data Call { name: Text?, unnamed: List<Token>, tail: List<Token>?, is_inner: Bool }

// Says whether applying the pattern to this code would alter a tail, or put something after it.
pub fn disturbs(pattern: Pattern, code: [Token]) -> Bool {
  if not code.any(token => is_star(token)) { return false }

  values = values_in(pattern.before, code)
  olds = calls_in(pattern.before, values, code)
  rewrite = pattern.apply(code) else panic("the pattern fits")
  news = calls_in(pattern.after, values, rewrite.replacement)
  olds.any(call => {
    call.tail is some(tail) and not heirs(call, olds, news).any(it => it.unnamed.ends_with(tail))
  })
}

// Returns the tails in some code that the template fits.
pub fn tails(pieces: [Piece], code: [Token]) -> List<List<Token>> {
  calls_in(pieces, values_in(pieces, code), code).filter_map(call => copy call.tail)
}

// Returns the new calls that an old one may have become. If it was renamed, an inner call is taken
// for a wrapper, as `Decimal` is in `exchange(a, Decimal(*rest))`, unless the old one had several
// unnamed arguments and that has them all.
fn heirs(call: Call, olds: [Call], news: [Call]) -> List<Call> {
  namesakes = news.filter(it => it.name == call.name)
  if not namesakes.is_empty() { return namesakes }

  has_several = syntax.siblings(call.unnamed).size > 1
  news.filter(it => {
    olds.all(other => other.name != it.name)
      and (not it.is_inner or (has_several and it.unnamed.ends_with(call.unnamed)))
  })
}

fn is_star(token: Token) -> Bool { token is :open(label) and label.kind == "Starred" }

fn values_in(pieces: [Piece], code: [Token]) -> Values {
  (template.fit(pieces, code) else panic("the template fits")).values
}

// `code` is the template, filled with the values.
fn calls_in(pieces: [Piece], values: Values, code: [Token]) -> List<Call> {
  var starts = List<Int>(), stars = List<Int>(), at = 0
  for piece in pieces {
    if piece is :fixed(:open(label)) and label.kind == "Call" { starts.push(at) }
    if piece is :blank(_, :one) and is_star(code[at]) { stars.push(at) }
    at += if piece is :blank(number, _) { values[number].size } else { 1 }
  }

  var calls = List<Call>(), outer_end = 0
  for start in starts {
    [function, unnamed, named] = syntax.siblings(code[start + 1..]) else panic("a call has three")
    first = start + 1 + function.size + 1
    end = first + unnamed.size - 2
    star = stars.first_where(it => first <= it < end and is_balanced(code[first..it]))
    calls.push(Call {
      name: syntax.callee_name(code[start..]),
      unnamed: code[first..end],
      tail: star.map(it => copy code[it..end]),
      is_inner: start < outer_end,
    })

    outer_end = max(outer_end, end + 1 + named.size)
  }

  calls
}

fn is_balanced(code: [Token]) -> Bool { 2 * code.count(token => token is :close) == code.size }
