# Unfinished Edit Finder
Learns the pattern behind several similar hand edits to Python code, and finds the places where the same change was probably meant to be made.

Building it needs Python 3.11 or later, whose `ast` is the parser, so it reads the syntax that that version does. Keep the folder out/ together.

    stet release -o out/unfinished
    out/unfinished demo/old demo/new

```text
Change 1
  - fx.convert($1, $2)
  + fx.convert($1, source=$2, rounding=fx.HALF_UP)

  3 supporting edits
    vat.py:5
      - fx.convert(sale.net, sale.currency)
      + fx.convert(sale.net, source=sale.currency, rounding=fx.HALF_UP)
    vat.py:10
      - fx.convert(shipment.value + shipment.freight, 'USD')
      + fx.convert(shipment.value + shipment.freight, source='USD', rounding=fx.HALF_UP)
    vat.py:17
      - fx.convert(turnover, currency)
      + fx.convert(turnover, source=currency, rounding=fx.HALF_UP)

  1 likely omission
    refunds.py:5
      - return -fx.convert(claim.paid, claim.currency)
      + return -fx.convert(claim.paid, source=claim.currency, rounding=fx.HALF_UP)

1 change learned, 1 likely omission.
Add --near to see 1 near miss.
```

- `$1` is a blank for one piece of code, and `$1...` for any number of arguments, items or statements. Surroundings that the edits share are listed under `within`, with `<here>` for the place. If the edits are in different parts of them, such as two branches of an `if`, the heading is `somewhere within`.
- Edits that do the same thing to one argument of a function are one change, such as `convert($1, $2)` to `convert(Decimal($1), $2)`. Only if all those arguments look alike is the change narrower, such as `$1.net` to `Decimal($1.net)` within `convert(<here>, $1)`.
- Line numbers are the new folder's. Code is shown as `ast` prints it, without comments and with its own quotes.
- `--near` also lists places that get no suggestion but deserve a look. Code that's new or was edited is listed if it still has the old form, in the same surroundings, and isn't finished work. Untouched code is listed if the surroundings differ, the function is called in another way (as when a change would disturb `*args`, a starred item or a named argument that the edits kept), the replacement wouldn't be valid there, or it may be the result of an edit, as 2024 is when `[2023, 2024]` becomes `[2024, 2025]`.
- It reads the .py files, apart from links, those in folders whose names begin with a dot, and those that you leave out with `--exclude`.
- It exits with 0 if there's no likely omission, 1 if there is, and 2 if a file was skipped or anything else went wrong. If either folder has no .py file to read, there's no report, and it exits with 2.

## Leaving out folders and files
`--exclude NAME` leaves out each file or folder of that name, at any depth inside OLD and NEW, with everything in it. Give it as often as you like.

    out/unfinished --exclude build --exclude venv --exclude '*_pb2.py' old new

- NAME has to match the whole name, and case matters, so `build` doesn't match `rebuild`, `Build` or `build.py`. A `*` stands for any run of characters, even none, and no other character is special. Quote it, so that your shell leaves it alone.
- The names of OLD and NEW themselves, and of the folders above them, aren't compared.
- What's left out isn't opened, and nothing in the report comes from it. If that leaves either folder with no .py file, there's no report, and it exits with 2.
- A NAME that matches nothing is no error. One that's empty or has a `/` is refused, with exit code 2.

## New arguments
If two or more edits add the same argument to one function, but no pattern gives their values, the calls that lack it are listed after the changes. No value is suggested, since that's for you to choose.

```text
New argument 1
  fx.convert is now given on=

  2 supporting edits
    vat.py:2
      - fx.convert(s.net, s.currency)
      + fx.convert(s.net, s.currency, on=s.date)
    vat.py:4
      - fx.convert(value, code)
      + fx.convert(value, code, on=when)

  1 likely omission
    refunds.py:2
        return -fx.convert(claim.paid, claim.currency)

0 changes learned, 1 new argument, 1 likely omission.
```

- A named argument counts in any position, whatever else was edited in the call's arguments. Naming or renaming one that was there doesn't. An unnamed one counts if the other arguments stay as they were, and reads `convert is now given argument 3`.
- A call counts even if it was wrapped or unwrapped too, as when `convert(a)` becomes `await convert(a, on=day)`. It's shown without the wrapper.
- It's a change instead if one change has all those edits, or if their values are all the same and some change adds it. A change that does nothing but add new arguments isn't shown.
- A call that lacks the argument is only a near miss if the edits all spell the function alike and it doesn't, if it might pass the argument unseen (as with `**options`, or with `*rest` for an unnamed one), if it's new or was edited, or if its surroundings differ. Likely omissions count toward the exit code as a change's do.

## Wrapped calls
A call was wrapped if a larger expression now stands in its place, and holds a call of the same function, spelled alike. Unwrapped is the reverse. If you edited its arguments too, as from `convert(a, b)` to `round(convert(a - fee, b), 2)`, that's a change only if one pattern gives the whole of two or more such edits. Otherwise it's one difference with no pattern. No renaming or other change is learned from its parts.

## Reshaped code
An edit still counts if you changed the shape of the code around the call, as by annotating a variable, joining or splitting statements, naming an argument, adding to a condition or turning an `if` into an `elif`. If the reshaped code has just one edited call of a function before, and one after, spelled alike, they're the same call. It supports a change or a new argument like any other. The reshaping counts as the differences that it would be alone.

## Code that trades places
A function or a class is compared with the one of its name in the same block, wherever that stands. Statements, and calls of different functions, that still read as they did have moved, so they teach no renaming and are searched. Moving a statement or a definition is no difference. Swapping the same arguments in several calls is still learned as a swap.

## Limits
These could mislead you:
- **Functions that share a last name count as one** for a new argument. So edits to `fx.convert` and `image.convert` can make one between them, and then every call of anything named `convert` that lacks it is listed.
- **Several edited calls of one function in one piece of reshaped code support nothing,** as when `x = convert(a) + convert(b)` becomes `return convert(a, day) + convert(b, day)`. Nothing says which is which. Nor does a call there that was renamed or is now spelled another way.
- A call that was also renamed doesn't support a new argument. Nor does a wrapped or unwrapped one if the larger expression holds several calls of the function, or a call in the arguments of one that was wrapped and edited.
- A call isn't taken to be wrapped if the larger expression is itself a call of its function, if it had such a call in its arguments, or if its function is now spelled another way. The same goes for unwrapping. So `convert(convert(a), b)` to `exchange(convert(a), b)` is learned as a renaming, as it should be, but `convert(convert(a), b)` to `round(convert(convert(a), c), 2)` reads as one too.
- Two calls of the same function that trade places are taken for edits of each other, unless their whole statements did so within one block. If they were forgotten, they're only near misses.
- A call that's edited as it goes to another function, without the rest of its statement, supports nothing.
- If you edit a call and add a similar one just beside it, as `log(a, b)` is to `convert(a, b)`, the new one may be taken for the old one, renamed.
- If you rename an import and add or remove another of its kind beside it, the edit counts only if the old and new names are used equally often, or share a word.
- A statement that's both moved and much rewritten reads as a removal, as when `convert(a)` moves and becomes `exchange(a)`. It supports no change, and two of them can teach deleting the rest.
- **Dropping a named argument from different positions may teach nothing,** as with `legacy=True` in `convert(a, on=day, legacy=True)` and `convert(b, legacy=True, on=day)`. The only pattern for both would overwrite any two named arguments, so it doesn't count. They're differences with no pattern, and a third call that still has `legacy=True` isn't listed.
- A place outside the shared surroundings exits with 0, even if the edits share them only by all being in one `if`. It's a near miss if it's untouched or lacks a new argument, and otherwise isn't listed.
- Something that can't even be looked up, such as a dead mount, ends the run with 2 though you left it out. Leave out the folder that it's in.

It compares syntax, and knows nothing of types or scopes, so renaming a local variable suggests renaming others of that name. It's meant for one piece of work at a time. A few edits among 100,000 lines take about two seconds. Two releases of Python's standard library take about two minutes and 600 MB, and most of what it suggests there is noise.

## What's proved
Changes and suggestions:
- Every learned change has at least two supporting edits, which share no code. Its pattern turns the old syntax of each into exactly the new. This is checked on every run, and the proof is that no change can skip the check.
- A replacement uses only blanks that its match fills.
- A suggestion is its change's pattern applied to the code that's really there, and it always alters that code.
- A suggestion is only made in code that was judged to be untouched, which has the same syntax as some old code. That judgment is only tested, so "a changed place is never suggested" isn't proved.

Searching a file:
- In untouched code, every place that a pattern would alter is found. There are two exceptions: the pattern adds code and the place already reads that way, or it inserts a statement and you've put something new just there.
- In new or edited code, every such place is found too, unless the pattern adds code and the place already reads that way. Listing these as near misses alters no suggestion.
- A new argument lists each call of its function that seems to lack it, once, and no other call. Only a call that starts in untouched code can be a likely omission.

"Seems to lack it" is judged by sight. A call has a named argument if it has that name. It has an unnamed one if it's a supporting edit, or has more unnamed arguments than any of those had before. So after two calls like `log('sold')` gain a first argument, a forgotten `log('refund %s', c)` isn't listed.

Files and exit codes:
- The exit code is 2 if a folder couldn't be listed, OLD or NEW has no .py file to read, a file couldn't be read or parsed, or the report couldn't be written. Otherwise a finished review exits with 1 if it has a likely omission, and 0 if it has none. Once the command line is accepted, nothing else exits with 0 or 1.
- A file that matches an `--exclude` NAME is never read. Every other .py file in the folders that are entered is kept for the review.
- The Stet code only lists and reads files, and starts no program. The compiler checks this.

**It isn't proved that every forgotten place is reported,** so an exit code of 0 is no guarantee. These steps around the proved ones are only tested:
- which folders are entered, which paths match a NAME, and that nothing in the report comes from what's left out
- that every file that's kept is read and searched, and that each skipped one is named
- which changes and new arguments are learned, and that a call's name and arguments are read correctly
- whether a place that was found becomes a likely omission, becomes a near miss, or is dropped. It may be dropped as a repeat, as finished work, or as new or edited code outside the shared surroundings
- printing the report, and that it gives no value for a new argument

The proofs are about syntax trees, and about runs that don't panic.

## What's only tested
Parsing and printing, which Python does. Pairing old code with new, finding and grouping the edits, the shared context, and the report. Besides hand-written cases, these are tested on generated programs whose history is known:
- The suggestions are just the forgotten places, and every edit supports the one change, while statements are repeated, added or removed around the edits, or one moves past them.
- An edit still supports its change, and teaches no removal, when its statement or heading goes to another block, function, class or file.
- A forgotten call is found when its statement becomes another kind and it's inside as many expressions as before, or the arguments or entries around it are reordered.
- An edited call supports its change or new argument under some 25 reshapings, each in both directions, and the reshaping counts as it would alone.
- When calls of different functions, statements or functions trade places, nothing is suggested for other calls, a forgotten call is suggested once, and an edited one supports its change. Sorting a block is no difference.
- An edited import supports its change, whatever is edited, added or removed beside it.
- No suggestion drops or overwrites a named argument that its change's edits kept, in any order of the arguments.
- No edited or new call is suggested, under any mix of moves, rewrites and deletions. The exception is a statement that reads exactly as an old one did (see NOTES.md). Even that isn't suggested when a whole list or block was edited in place, by rolling years over or swapping arguments.
- A place with the old form is listed once if it's new, in a new file, edited for another reason, wrapped, pulled into a variable or around an edit. That's tried on changes to calls, keys, attributes and comparisons, and for new code, on changes to whole statements. An edit's result isn't listed, and nor is code that's written in the new form, except for a swap, whose new form looks like its old.
- Statements that are inserted, removed, split, joined, replaced or put in a block are one change, even side by side, and taking its suggestions finishes the work. One such edit teaches nothing, and nor does deleting files, even if unrelated ones are added.
- The printed report is read back. Its pattern gives each supporting edit, and each suggestion names the right line and is valid Python in that statement. Surroundings are headed `somewhere within` just if they have no `<here>`.
- A place is a near miss, and gets no suggestion, just where the result wouldn't compile: a `return`, `yield`, `break` or `continue` in any nesting of blocks, or a repeated parameter.
- A call with starred arguments is suggested just where the change leaves them, and the unnamed ones after them, as the call's last. Otherwise it's a near miss. So is a list, a tuple or a set with starred items.
- One kind of edit is one change whichever arguments look alike, one more such edit hides no other place, and an argument is listed once if it was forgotten or is new, and never suggested if it was edited. A place that two different changes forgot is listed under both.
- The whole report for a named or unnamed new argument is compared with a model's, on calls that are given it, have it already, are forgotten, edited, new or wrapped, with any mix of spellings, stars and surroundings, and values that may repeat. Those that are given it may be wrapped or unwrapped too.
- A call that was wrapped or unwrapped and edited supports a change whole, or is one difference, for ten wrappers and eight kinds of edit. A real renaming beside such calls has just its own edits.

With `--exclude`, the whole output and the exit code are compared with those for folders that were pruned by hand. Matching is compared with a slow model, on every short NAME and name made of `a`, `é`, `*`, `?` and `\`.

A simulated disk that fails tests that a run either finds the omission or says that it had trouble.

## What's checked at run time
The runtime only lets the program read what its command line names, and Python runs in a sandbox with no access to those folders or the network.
