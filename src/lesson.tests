import ./samples { compared, template_of }

test "a lesson needs two examples, and has to reproduce each" {
  pattern = Pattern.of(template_of("f(_1)"), template_of("f(_1, day)")) else panic("it's valid")
  edits = compared("f(a)\nf(b)\nf(c)", "f(a, day)\nf(b, day)\nf(c, night)").edits
    .filter(found => found.is_tight)
  expect Lesson.of(pattern, edits[..2]) is not none
  expect Lesson.of(pattern, edits[..1]) is none
  expect Lesson.of(pattern, edits) is none
}
