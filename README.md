# Unfinished Edit Finder
Learns the pattern behind several similar hand edits to Python code, and finds the places where the same change was probably meant to be made.

Building it needs Python 3.11 or later, whose `ast` is the parser, so it reads the syntax that that version does. Keep the folder out/ together.

    stet release -o out/unfinished
    out/unfinished demo/old demo/new

```text
Change 1
  - fx.convert($1, $2)
  + fx.convert($1, source=$2, rounding=fx.HALF_UP)

  3 supporting edits
    vat.py:5
      - fx.convert(sale.net, sale.currency)
      + fx.convert(sale.net, source=sale.currency, rounding=fx.HALF_UP)
    vat.py:10
      - fx.convert(shipment.value + shipment.freight, 'USD')
      + fx.convert(shipment.value + shipment.freight, source='USD', rounding=fx.HALF_UP)
    vat.py:17
      - fx.convert(turnover, currency)
      + fx.convert(turnover, source=currency, rounding=fx.HALF_UP)

  1 likely omission
    refunds.py:5
      - return -fx.convert(claim.paid, claim.currency)
      + return -fx.convert(claim.paid, source=claim.currency, rounding=fx.HALF_UP)

1 change learned, 1 likely omission.
Add --near to see 1 near miss.
```

- `$1` is a blank for one piece of code, and `$1...` for any number of arguments, items or statements. Surroundings that the edits share are listed under `within`.
- Edits that do the same thing to one argument of a function are one change, such as `convert($1, $2)` to `convert(Decimal($1), $2)`. Only if all those arguments look alike is the change narrower, such as `$1.net` to `Decimal($1.net)` within `convert(<here>, $1)`.
- Line numbers are the new folder's. Code is shown as `ast` prints it, without comments and with its own quotes.
- `--near` also lists untouched places that get no suggestion but deserve a look: the surroundings differ, the function is called in another way, or the replacement wouldn't be valid there.
- It reads the .py files, apart from links and those in folders whose names begin with a dot.
- It exits with 0 if there's no likely omission, 1 if there is, and 2 if a file was skipped or anything else went wrong.

It compares syntax, and knows nothing of types or scopes, so renaming a local variable suggests renaming others of that name. It's meant for one piece of work at a time. A few edits among 100,000 lines take about two seconds. Two releases of Python's standard library take about a minute and 500 MB, and most of what it suggests there is noise.

## What's proved
- Every learned change has at least two supporting edits, and its pattern turns the old syntax of each into exactly the new. This is checked for each change on every run, and the proof is that none can skip the check.
- A replacement uses only blanks that its match fills.
- A suggestion is the replacement, filled with the same code that makes the match equal to what's at that place. It always differs from what's there.
- A suggestion lies inside code that was marked as untouched, and such code has the same syntax as the old code that it was paired with. Choosing those pairs is only tested, so "a changed place is never suggested" rests on tests too.
- A review's exit code is 0 only if it has no omission and no skipped file. Recording the skipped files is only tested.

## What's only tested
Parsing and printing, which Python does. Finding and grouping the edits, counting each just once, the shared context, and the report. That no omission is overlooked is tested on generated programs whose omissions are known. Generated programs also test that one kind of edit is one change whichever arguments look alike, that one more such edit hides no other place, and that an argument is listed once if it was forgotten and never if it was edited.

The runtime only lets the program read what its command line names, and Python runs in a sandbox with no access to those folders or the network.
