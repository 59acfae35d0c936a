import ./python { NotPython }
import ./samples { file, statements }

test "layout, comments and quotes aren't syntax" {
  expect statements("f(a, 'x', 16)") == statements("f(\n  (a),  # why\n  u\"x\",\n  0x10,\n)")
}

test "names, operators and the types of literals are syntax" {
  texts = [
    "a",
    "'a'",
    "b'a'",
    "1",
    "1.0",
    "True",
    "1j",
    "...",
    "Ellipsis",
    "a + b",
    "a - b",
    "a < b",
    "a <= b",
    "a[b:]",
    "a[:b]",
    "from . import a",
    "from .. import a",
    `f"{a}"`,
    `f"{a!r}"`,
  ]
  codes = texts.map(text => statements(text))
  expect Set.of(codes).size == texts.size
}

test "a node knows its children and its line" {
  top = file("a = 1\n\nif a:\n  b()\n").children()
  expect top.map(node => "{node.line()} {node.label().kind}") == ["1 Assign", "3 If"]
  expect top[1].children().map(node => node.role()) == [:expression, :block, :block]
}

test "a file's own encoding is used" {
  latin = concat(["# coding: latin-1\nx = '", [0xa3], "'\n"])
  expect parse("a.py", latin).code() == file("x = '£'").code()
}

test "what isn't Python is refused" {
  expect file("a = 1\nb = (") fails NotPython { message: "line 2: '(' was never closed" }
  expect parse("a.py", [0]) fails NotPython { .. }
  expect parse("a.py", ['x', '=', 0xff]) fails NotPython { .. }
  expect file("a" + " + a".repeat(100_000)) fails NotPython { .. }
}

test "long chains and long numbers are read" {
  expect file("a" + " + a".repeat(2_000)).children().size == 1
  expect file("0x" + "f".repeat(5_000)).children().size == 1
}

const every_construct = `
  import a.b as c, d
  from ..e import f as g
  @decorate(1)
  async def h(a, /, b: int=1, *c, d, e=None, **f) -> 'x':
      global i, j
      async with k as (l, m), n:
          await o[1:2, ::3]
      return [p async for p in q if not p]
  class R(S, metaclass=T):
      u: int = {1: 2.5, **v, 'w': b'x'}
      del u.y, u[...]
  try:
      z += -1j ** (2 if a < b <= c else 1e309)
  except* E as e:
      raise F from e
  finally:
      assert (g := (lambda h: {*h})), f'{i!r:>{j}} k'
  match a:
      case [1, None, *b] | {'c': D(e, f=g), **h} if i and j:
          pass
  `

test "what's parsed is printed with the same syntax" {
  code = statements(every_construct)
  expect statements(unparse(code)) == code
  expect unparse(statements("x = ((a+b) * c)")) == "x = (a + b) * c"
}

test "a part of a statement can be printed by itself" {
  call = file(`f({'a': b}, key=c)`).children()[0].children()[0].children()
  entry = call[1].children()[0].children()[0].children()[0]
  expect unparse(entry.code()) == "'a': b"
  expect unparse(call[2].children()[0].code()) == "key=c"
}
