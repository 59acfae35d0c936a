import ./samples { compared, file }
import ./syntax

// Returns the context of the calls f(a), f(b) and f(c) in some code, once they're edited.
fn context_in(code: Str) -> Context {
  var edited = copy code
  for name in ["a", "b", "c"] { edited = edited.replace("f({name})", "f({name}, day)") }
  shared_by(
    compared(code, edited).edits
      .filter(found => syntax.callee_name(found.before.code()) == "f" and found.is_tight)
  )
}

fn shown(code: Str) -> List<Text> { context_in(code).frames.map(pieces => samples.shown(pieces)) }

test "a call that's around every example is kept, at any depth" {
  expect shown("x = tax(f(a), 'VAT')\nprint(tax(f(b), code))") == ["tax(<here>, $1)"]
  expect shown("tax(f(a))\ntax(f(b))\nfee(f(c))").is_empty()
}

test "a key or a block's heading that's around every example is kept" {
  expect shown(`x = {'net': f(a)}` + "\n" + `y = {1: 2, 'net': f(b)}`) == ["'net': <here>"]
  expect shown("with db.begin():\n  x = f(a)\n  g()\nwith other.begin():\n  if y: return f(b)")
    == ["with $1.begin():\n    <here>"]
}

test "a shape that names nothing isn't context, and nor is the function that the examples are in" {
  expect shown("def g(): return f(a) + 1\ndef h(): return f(b) + 1").is_empty()
  expect shown("def g():\n  x = f(a)\n  y = f(b)").is_empty()
}

test "a place is in the surroundings only if it's in the same branch" {
  context = context_in("if live:\n  f(a)\n  f(b)")
  surrounds = ["if live: f(z)", "if live: g()\nelse: f(z)", "if other: f(z)", "f(z)"].map(code => {
    context.surrounds(file(code).find_inside(samples.expression("f(z)")) else panic("it's there"))
  })

  expect surrounds == [true, false, false, false]
}
