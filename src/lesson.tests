import ./samples { compared, template_of }

test "a lesson needs two examples, and has to reproduce each" {
  pattern = Pattern.of(template_of("f(_1)"), template_of("f(_1, day)")) else panic("it's valid")
  edits = compared("f(a)\nf(b)\nf(c)", "f(a, day)\nf(b, day)\nf(c, night)").edits
    .filter(found => found.is_tight)
  expect Lesson.of(pattern, edits[..2]) is not none
  expect Lesson.of(pattern, edits[..1]) is none
  expect Lesson.of(pattern, edits) is none
}

test "the same place isn't two examples, but the same code in another file is" {
  pattern = Pattern.of(template_of("f(_1)"), template_of("f(_1, day)")) else panic("it's valid")
  var comparison = compared("f(a)", "f(a, day)")
  comparison.add_file(syntax.parse("b.py", "f(a)"), syntax.parse("b.py", "f(a, day)"))
  [here, there] = comparison.edits.filter(found => found.is_tight) else panic("there are two")
  expect Lesson.of(pattern, [here, there]) is not none
  expect Lesson.of(pattern, [here, here]) is none
  expect Lesson.of(pattern, [here, Edit { ..here, after: there.after }]) is none
  expect Lesson.of(pattern, [here, Edit { ..here, before: there.before }]) is none
}
