# Unfinished Edit Finder
You changed how a Python function is called in eleven places, and you worry that there was a twelfth. This command compares the folder as it was with the folder as it is, learns the pattern behind your edits, and lists the places that you probably missed. It only reads your files.

## Running it
You need Stet and Python 3.11 or later to build it, and it reads the syntax that that Python does. These commands build it and run it on the demo. Keep the folder out/ together.

    stet release -o out/unfinished
    out/unfinished demo/old demo/new

```text
Change 1
  - fx.convert($1, $2)
  + fx.convert($1, source=$2, rounding=fx.HALF_UP)

  3 supporting edits
    vat.py:5
      - fx.convert(sale.net, sale.currency)
      + fx.convert(sale.net, source=sale.currency, rounding=fx.HALF_UP)
    vat.py:10
      - fx.convert(shipment.value + shipment.freight, 'USD')
      + fx.convert(shipment.value + shipment.freight, source='USD', rounding=fx.HALF_UP)
    vat.py:17
      - fx.convert(turnover, currency)
      + fx.convert(turnover, source=currency, rounding=fx.HALF_UP)

  1 likely omission
    refunds.py:5
      - return -fx.convert(claim.paid, claim.currency)
      + return -fx.convert(claim.paid, source=claim.currency, rounding=fx.HALF_UP)

1 change learned, 1 likely omission.
Add --near to see 1 near miss.
```

`$1` is a blank for one piece of code, and `$1...` is one for any number of arguments, items or statements. Line numbers are the new folder's. If your edits share surroundings, those are shown under `within`, with `<here>` for the place, and suggestions are only made in such surroundings.

If your edits add the same argument to a function but no pattern gives its values, the report has a "New argument". It lists the calls that lack it, and leaves the value to you.

- `--near` also lists the near misses, each with the reason that it gets no suggestion. A call that still has the old form is one if it's new, or if you edited it for another reason.
- `--exclude NAME` leaves out each file or folder of that whole name, at any depth. A `*` stands for any characters, as in `--exclude venv --exclude '*_pb2.py'`.

It reads the .py files, apart from links and those in folders whose names begin with a dot. It exits with 0 if there's no likely omission, 1 if there is one, and 2 if a file was skipped or anything else went wrong.

## Limits
It compares syntax, and knows nothing of types or scopes. So renaming a local variable suggests renaming others of that name, and you should read each suggestion before you take it. It's meant for one piece of work at a time, and a few edits among 100,000 lines take a few seconds.

**An exit code of 0 is no guarantee.** Even `--near` doesn't list the forgotten place in these cases, of which the likeliest come first:
- The edit is half made. After two calls go from `convert(a)` to `exchange(a, rounding=UP)`, a third that was only renamed isn't listed.
- Two edits always came together. If `print(convert(a))` twice becomes `log.info(convert(a, day))`, then `y = convert(b)` isn't listed.
- The edits all wrapped the same name. If both gave `convert(Decimal(amount))`, then `convert(paid)` isn't listed.
- A module moved. Editing two imports of one name each doesn't find `from tax.fx import spread, fee`, or an import with `as`.
- A named argument stands in another position. Dropping `legacy=True` from the ends of calls doesn't find it in the middle of one, and dropping it from different positions may teach nothing.
- The call seems to have an unnamed new argument already. After two calls like `log('sold')` gain a first argument, `log('refund %s', c)` isn't listed.
- A statement that you inserted twice was also deleted somewhere, so one insertion counts as a move and nothing is learned.
- Too few edits were recognized. An edited call is overlooked if its statement was reshaped and the call was renamed or is one of several, or if it went to another function without its statement. A renamed import may be overlooked beside an added or removed one.

A forgotten place is only a near miss in these cases:
- It's outside the surroundings that the edits share, even if they just happen to be in one `if`. If you also edited it for another reason, a change doesn't list it at all.
- It's now inside more or fewer expressions, as when `total = total + convert(a)` becomes `total += convert(a)`.
- It traded places with another call of the same function, unless their whole statements did so in one block.

Some suggestions are wrong:
- A change to a method's parameters is suggested for any method that has the same ones, and not for one of the same name that has others.
- Functions that share a last name, such as `fx.convert` and `image.convert`, count as one for a new argument.
- Statements that you moved and much rewrote, or moved into an excluded folder, read as removed. Two of them can teach deleting the rest.
- If you edit a call and add a similar one just beside it, the new one may be taken for the old one, renamed.
- A suggestion may not compile. It may put `yield from` in an `async def`, `return` in an `except*` or with a value in an async generator, `async with` in a plain `def`, or `await` outside an `async def`.
- A suggestion may mishandle `**options` or a class's starred bases.

These are rarer:
- Dropping a function's only parameter is printed with a `-` line and no `+` line.
- Wholesale changes are slow, and give mostly noise. A regenerated table of 4,000 rows of numbers takes five minutes or more, and two releases of Python's standard library take about two.
- Something that can't even be looked up, such as a dead mount, ends the run with 2 though you excluded it. Exclude the folder that it's in.

## What's proved
The proofs are about syntax trees, and about runs that don't panic.

- Every learned change has at least two supporting edits, which share no code, and its pattern turns the old syntax of each into exactly the new. This is checked on every run, and the proof is that no change can skip the check.
- A replacement uses only blanks that its match fills.
- A suggestion is its change's pattern applied to the code that's really there, and it always alters that code.
- A suggestion is only made in code that was judged to be untouched, which has the same syntax as some old code. That judgment is only tested.
- Searching a file finds every place that a pattern would alter. The exceptions are where the pattern adds code and the place already reads that way, and where it inserts a statement into untouched code and you put something new just there.
- A new argument lists each call of its function that seems to lack it, once, and no other call. Only a call that starts in untouched code can be a likely omission.
- The exit code is 2 if a folder couldn't be listed or has no .py file to read, a file couldn't be read or parsed, or the report couldn't be written. Otherwise a finished review exits with 1 if it has a likely omission, and with 0 if it has none. Once the command line is accepted, nothing else exits with 0 or 1.
- A file that matches an `--exclude` NAME is never read, and every other .py file in the folders that are entered is kept for the review.

The compiler also checks that the Stet code only lists and reads files, and starts no program. When it runs, it can only read what its command line names, and Python is in a sandbox with no access to those folders or the network.

## What's only tested
It isn't proved that every forgotten place is reported, or that a changed place is never suggested. These jobs are only tested:
- Python parses and prints the code, and the program reads each call's name and arguments from that.
- The program chooses the folders to enter, matches each NAME, searches every file that it kept and names each one that it skipped.
- It pairs old code with new, even where that was moved, wrapped or reshaped, and learns the changes, the new arguments and their surroundings.
- It decides whether a place that it found is a likely omission, is a near miss, or is dropped as a repeat, as finished work or as touched code in other surroundings.
- It prints the report, which gives no value for a new argument.

Besides hand-written cases, the tests use generated programs whose history is known, slow models, a disk that fails, and large inputs.

## Working on it
[NOTES.md](NOTES.md) has the detailed rules. Start reading the code at `review` in src/review.stet. Each feature's tests are in src/features/, and each module's own are beside it. `stet prove` proves the claims, and `stet test --scripts` runs all the tests.
