import ./samples { file }

// Writes each step with the numbers of its lines.
fn steps(before: Str, after: Str) -> Text {
  align(file(before).children(), file(after).children())
    .map(step => match step {
      :same(was, now) => "{was.line()}={now.line()}"
      :changed(was, now) => "{was.line()}~{now.line()}"
      :removed(was) => "-{was.line()}"
      :added(now) => "+{now.line()}"
      :left(was) => "({was.line()})"
      :arrived(was, now) => "{was.line()}>{now.line()}"
    })
    .join(" ")
}

test "an edited statement is found among added and removed ones" {
  expect steps("a()\nx = f(y)\nb()", "a()\nq = 1\nx = f(y, z)\nb()") == "1=1 +2 2~3 3=4"
  expect steps("q = 1\nx = f(y)\nw = f(v)", "x = f(y, z)\nw = f(v, z)") == "-1 2~1 3~2"
}

test "one of two identical statements is edited" {
  expect steps("f(a)\nf(a)", "f(a, b)\nf(a)") == "1~1 2=2"
  expect steps("f(a)\nf(a)", "f(a)\nf(a, b)") == "1=1 2~2"
}

test "functions are paired by name" {
  expect steps("def f(): a(b)", "def g(): a(b)\ndef f(): c(d)") == "+1 1~2"
}

test "functions are paired by name wherever they stand, and however they were edited" {
  expect steps("def f(): a(b)\nx()\ndef g(): a(c)", "def g(): a(c)\nx()\ndef f(): d(e)")
    == "(1) 3>1 2=2 (3) 1>3"
}

test "a definition is taken for a renamed one only if they share a name, apart from self or cls" {
  expect steps("def f(self, a): return 0", "def g(self, a): return 1") == "1~1"
  expect steps("def f(self, cls): return 'EUR'", "def g(self, cls): return 'EUR'") == "-1 +1"
  expect steps("class F: pass", "def g(): pass") == "-1 +1"
}

table Line    | text: Str {
  call        | "f(a)"
  longer_call | "f(a, b)"
  assignment  | "x = f(a)"
  function    | "def f(): pass"
  other       | "def g(): f(a)"
}

test "the steps cover both lists in order" (before: List<Line>, after: List<Line>) {
  var old_lines = List<Int>(), new_lines = List<Int>()
  olds = file(before.map(line => line.text).join("\n")).children()
  news = file(after.map(line => line.text).join("\n")).children()
  for step in align(olds, news) {
    if step is :same(was, _) | :changed(was, _) | :removed(was) | :left(was) {
      old_lines.push(was.line())
    }

    if step is :same(_, now) | :changed(_, now) | :added(now) | :arrived(_, now) {
      new_lines.push(now.line())
    }

    if step is :same(was, now) { expect was.code() == now.code() }
    if step is :changed(was, now) { expect was.code() != now.code() }
  }

  expect old_lines == List.filled_by(before.size, at => at + 1)
  expect new_lines == List.filled_by(after.size, at => at + 1)
}

table Call | text: Str {
  alone    | "f(a)"
  other    | "g(a)"
  assigned | "x = f(a)"
}

test "statements that were edited where they stand are paired, whatever imports come and go" (
  calls: List<(Call, Bool)>,
  imports: (Bool, Bool),
) {
  (old_import, new_import) =
    (if imports.0 { "import m" } else { "" }, if imports.1 { "from n import D" } else { "" })
  var before = "'doc'\n{old_import}", after = "'doc'\n{new_import}", expected = List<Text>()
  for at, (call, is_edited) in calls {
    before.add("\n{call.text}")
    after.add("\n{call.text.replace("a", if is_edited { "D(a)" } else { "a" })}")
    expected.push("{at + 3}{if is_edited { "~" } else { "=" }}{at + 3}")
  }

  expect steps(before, after).ends_with(expected.join(" "))
}
