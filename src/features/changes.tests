// Tests of the main job: edits to calls teach a change, which is suggested for just the forgotten
// ones.
import ../samples { Rewriting, filled, reviewed, statement_after, suggested, two_edits, unchanged }
import ../syntax { Token }
import ./sites { Fate, Setting }

table Amount | text: Str {
  name       | "aN"
  field      | "aN.total"
  call       | "netN(1)"
  product    | "aN * 2"
}

data Site { setting: Setting, amount: Amount, fate: Fate }

fn Site.line(self, call: Str, number: Int) -> Text {
  filled(@setting.text, number, x: filled(call, number, x: @amount.text, y: "cN"))
}

test "the suggestions are just the forgotten sites, edited as the others were" (
  rule: Rewriting,
  others: List<Site>,
) {
  sites = [
    Site { setting: :assigned, amount: :name, fate: :edited },
    Site { setting: :argument, amount: :product, fate: :edited },
  ] + others
  var before = "", after = "", expected = List<(Int, List<Token>)>()
  for at, site in sites {
    // Once two arguments are swapped, nothing tells a call from one that's still to do.
    if rule is :swap and site.fate is :done_earlier {
      before.add("\n")
      after.add("\n")
      continue
    }

    (was, now) = match site.fate {
      :edited => (rule.before, rule.after)
      :forgotten => (rule.before, rule.before)
      :done_earlier => (rule.after, rule.after)
      :edited_otherwise => (rule.before, "fixedN")
    }

    before.add("{site.line(was, at)}\n")
    after.add("{site.line(now, at)}\n")
    if site.fate is :forgotten {
      expected.push((at + 1, samples.statements(site.line(rule.after, at))))
    }
  }

  [change] = reviewed([(before, after)]).changes else panic("there should be one change")
  expect change.lesson.examples.size == sites.count(site => site.fate is :edited)
  expect change.omissions.map(omission => (omission.place.line(), statement_after(omission)))
    == expected
}

test "a call that was edited in another way isn't suggested for renaming" {
  expect suggested([
    ("f(a)\nf(b)", "g(a)\ng(b)"),
    ("f(c)\nf(d).show(1)", "f(c, legacy=True)\nf(d).show(2)"),
  ]) == ["1.py:2 g"]
}

test "one odd edit at the start of a long sum doesn't hold up the review" {
  lines = List.filled_by(300, at => " + line{at}").join("")
  (before, after) = ("total = wages{lines}", "total = salary{lines}")
  expect suggested([two_edits, (before, after), unchanged("f(c)")]) == ["2.py:1 f(c, day)"]
}
