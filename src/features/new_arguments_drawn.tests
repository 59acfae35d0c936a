// Gives `convert` a new argument, a date, in drawn programs whose history is known, and compares
// the whole report with one that's written from the rules in NOTES.md.
import ../report
import ../samples { filled, filled_edit, reviewed }

type Fate = given | given_and_edited | forgotten | edited | written | wrapped

// N is the site's number. Some values repeat, so that changes are learned and have to give way.
table Value | text: Str {
  day       | "day"
  when      | "when"
  own       | "aN.date"
  unique    | "dateN"
}

// What may be put around a call, X, or taken off it, as it's given the date.
table Wrapper | text: Str {
  rounded     | "round(X, 2)"
  taxed       | "tax(X)"
  awaited     | "await X"
  method      | "X.quantize(CENT)"
  sum         | "feeN + abs(X)"
}

data Wrapping { wrapper: Wrapper, is_taken_off: Bool }

type Count = Int where 0 <= it <= 2

// A call has `aN`, and then these arguments. Each is in a file of its own.
data Site {
  fate: Fate,
  value: Value = :unique,
  wrapping: Wrapping? = none,
  more: Count = 0,
  has_star: Bool = false,
  has_date: Bool = false,
  has_by: Bool = false,
  has_options: Bool = false,
  is_qualified: Bool = false,
  is_taxed: Bool = false,
}

type Sites = List<Site> where it.size <= 7

fn Site.is_given(self) -> Bool { @fate is :given | :given_and_edited }

// An unnamed date is argument 2.
fn Site.call(self, is_named: Bool, is_new: Bool) -> Text {
  is_edited = is_new and @fate is :edited | :given_and_edited
  has_date = if @is_given() { is_new } else { @has_date }

  // A wrapper with a value that repeats would be a change.
  value = if @is_given() and @wrapping is not none { Value.unique } else { @value }
  var arguments: List<Text> = [if is_edited { "aN - feeN" } else { "aN" }]
  if has_date and not is_named { arguments.push(value.text) }
  for at in 0..@more { arguments.push("b{at}N") }
  if @has_star { arguments.push("*restN") }
  if has_date and is_named { arguments.push("on={value.text}") }
  if @has_by { arguments.push("by=meN") }
  if @has_options { arguments.push("**optionsN") }
  "{@spelling()}({arguments.join(", ")})"
}

fn Site.spelling(self) -> Str {
  if @is_qualified { "fx.convert" } else { "convert" }
}

fn Site.statement(self, is_named: Bool, is_new: Bool) -> Text {
  if @fate is :written and not is_new { return "" }

  var code = @call(is_named, is_new)
  if @fate is :wrapped and is_new { code = "{code} + feeN" }
  if @is_given() and @wrapping is some(wrapping) and wrapping.is_taken_off != is_new {
    code = wrapping.wrapper.text.replace("X", code)
  }

  if @is_taxed { "vN = tax({code})" } else { "vN = {code}" }
}

fn Site.supports(self, is_named: Bool) -> Bool {
  @fate is :given or (is_named and @fate is :given_and_edited)
}

// Counts the unnamed arguments apart from the date.
fn Site.unnamed(self) -> Int {
  1 + @more + if @has_star { 1 } else { 0 }
}

type Listing = nothing | omission | near_miss(Text)

fn Site.listing(self, is_named: Bool, edits: [Site]) -> Listing {
  has_date = @has_date or @is_given()
  unnamed = @unnamed() + if has_date and not is_named { 1 } else { 0 }
  unstarred = unnamed - if @has_star { 1 } else { 0 }
  has_it = if is_named { has_date } else { edits.all(other => unstarred > other.unnamed()) }
  if @supports(is_named) or has_it { return :nothing }

  is_unseen = if is_named {
    edits.all(other => unnamed > other.unnamed())
  } else {
    @has_star or (@has_by and not edits.any(other => other.has_by))
  }

  if edits.all(other => other.is_qualified != @is_qualified) or @has_options or is_unseen {
    :near_miss("it's called in another way")
  } else if @fate is not :forgotten {
    :near_miss("it's new or was edited, and still has the old form")
  } else if not @is_taxed and edits.all(other => other.is_taxed) {
    :near_miss("its surroundings differ")
  } else {
    :omission
  }
}

// Returns the report down to its totals.
fn expected_report(sites: [Site], is_named: Bool) -> Text {
  edits = sites.filter(site => site.supports(is_named))
  var supports = List<Text>(), omissions = List<Text>(), near_misses = List<Text>()
  for at, site in sites {
    shown = filled("        {site.statement(is_named, true)}\n", at)
    if site.supports(is_named) {
      both = "      - {site.call(is_named, false)}\n      + {site.call(is_named, true)}\n"
      supports.push(filled("    {at}.py:1\n{both}", at))
    }

    match site.listing(is_named, edits) {
      :nothing => {}
      :omission => omissions.push("    {at}.py:1\n{shown}")
      :near_miss(reason) => near_misses.push("    {at}.py:1: {reason}\n{shown}")
    }
  }

  function = if edits.all(site => site.is_qualified) { "fx.convert" } else { "convert" }
  var text = "New argument 1\n"
  text.add("  {function} is now given {if is_named { "on=" } else { "argument 2" }}\n")
  if edits.all(site => site.is_taxed) { text.add("  within\n    tax(<here>)\n") }
  text.add("\n  {supports.size} supporting edits\n{supports.join("")}\n")
  total = omissions.size.with_noun("likely omission", "likely omissions")
  text.add("  {total}\n")
  if omissions.size > supports.size {
    text.add("  Most places still have the old form, so check that this was meant for them.\n")
  }

  text.add("{omissions.join("")}\n")
  if not near_misses.is_empty() {
    text.add("  {near_misses.size.with_noun("near miss", "near misses")}\n{near_misses.join("")}\n")
  }

  text + "0 changes learned, 1 new argument, {total}.\n"
}

test "just the calls that lack the date are listed, with no value, and no touched one as an omission" (
  is_named: Bool,
  first_two: (Site, Site),
  others: Sites,
) {
  // No pattern gives the values of these two.
  sites =
    [first_two.0, first_two.1].map(site => Site { ..site, fate: :given, value: :unique }) + others
  files = List.filled_by(sites.size, at => {
    filled_edit(sites[at].statement(is_named, false), sites[at].statement(is_named, true), at)
  })

  found = reviewed(files)
  expected = expected_report(sites, is_named)
  expect report.report(found, true).cut_text("No pattern").0 == expected
  expect found.exit_code() == if expected.ends_with(" 0 likely omissions.\n") { 0 } else { 1 }

  // Adding the date is no difference, but all else is.
  expect (found.unexplained == 0) == sites.all(site => {
    site.fate is :forgotten or (site.fate is :given and site.wrapping is none)
  })
}
