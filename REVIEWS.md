# Reviews
Each review describes the program as it was then. Bugs 1, 3, 5, 6, 7 and 8 have since been fixed, as have the gaps about inverting an `if` and about `[*pair, unit]`. Bugs 2, 4, 9, 10 and 11 are open.

## 2027-01-09, at f1bf542
I found four bugs, each seen in the built program. Unless it says otherwise, each input is old/a.py and new/a.py.

Tried, with nothing else found:
- Some 80 hand-written edits: calls, imports, decorators, handlers, f-strings, look-alike comments and strings, a moved root and a project inside another.
- 1,200 draws of known edits to standard library files, 6,000 of edits to neighboring statements, and 2,500 sorted lists. In 5,000 draws of random changes to real syntax trees, nothing panicked or was unprintable.
- Odd file names and encodings, a file cut short, links, a named pipe, a full or closed output, and the edges of `--exclude`. I didn't try a dead mount or a folder that can't be listed.
- Tables of 4,000 edited rows, 30,000 changed numbers and 800 `elif`s. None took more than about two seconds.

### Bug 1: when two calls trade places, a forgotten one is missed, or a renaming is invented
```python
# old
def sale(s):
    return convert(s.net, s.currency)
def duty(value, code):
    print(convert(value, code))
def refund(c):
    return {'net': convert(c.paid, c.code), 'id': c.id, 'fee': lookup(c.kind, c.year)}

# new
def sale(s):
    return convert(s.net, s.currency, day)
def duty(value, code):
    print(convert(value, code, day))
def refund(c):
    return {'fee': lookup(c.kind, c.year), 'id': c.id, 'net': convert(c.paid, c.code)}
```
**Right:** line 6 is a likely omission, and the exit code is 1. README.md says that a forgotten call is found when "the arguments or entries around it are reordered". NOTES.md says that a statement, or an expression within one function, that reads exactly as one that left somewhere else has moved, and is searched.

**Seen:** `1 change learned, 0 likely omissions.` and exit code 0. The call is only a near miss, as "new or was edited".

The same happens when:
- named arguments, unnamed ones or list items trade places around a third
- `convert(paid, code) > limit(year)` becomes `limit(year) < convert(paid, code)`
- `due = convert(paid, code)` and `fee = lookup(kind, year)` trade places around `check()`, or between an `if` and its `else`. They share no name, so NOTES.md's exception for a similar statement doesn't cover them.

Two such swaps teach a change that nobody made:
```python
# old
x = convert(a, b) > limit(k, y)
z = convert(c, d) + limit(j, y)
print(convert(e, f))

# new
x = limit(k, y) < convert(a, b)
z = limit(j, y) + convert(c, d)
print(convert(e, f))
```
**Right:** no change, and exit code 0, since every call is as it was.

**Seen:** two changes, `convert` to `limit` and `limit` to `convert`, the suggestion `print(limit(e, f))`, and exit code 1.

### Bug 2: dropping the arguments of neighboring calls hides the forgotten one
```python
# old
def sale(s):
    refresh(s.net + s.vat - fee)
    refresh(s)
def credit(c):
    refresh(c.net + c.vat - fee)
    refresh(c)
def refund(paid):
    refresh(paid)
```
In the new file, the first four calls are `refresh()`, and the last is untouched.

**Right:** `refresh($1)` to `refresh()`, with four supporting edits, line 8 as a likely omission, and exit code 1. That's rule 8. It's rule 9 too, since line 8 is listed if only lines 3 and 6 are edited.

**Seen:** a change of the two statements `refresh($1.net + $1.vat - fee)` and `refresh($1)` together, with two supporting edits. There's no omission, no near miss and no unexplained difference, and the exit code is 0.

### Bug 3: sorting a long run of statements teaches deleting them
```python
open('old/a.py', 'w').write(''.join(f"register('c{i * 59 % 80}')\n" for i in range(80)))
open('new/a.py', 'w').write(''.join(f"register('c{i}')\n" for i in range(80)))
```
Both files have the same 80 lines, from `register('c0')` to `register('c79')`.

**Right:** no change, and exit code 0. Nothing was removed, and NOTES.md says that a statement that reads exactly as one that left somewhere else has moved.

**Seen:** the change `register($1)` to `(nothing)`, whose two supporting "removals" are both still in the new file. It suggests deleting eight more lines, and exits with 1.

With lines like `register('c007', 123)` in random order, sorting taught a removal in none of 20 tries at 40 lines, in 6 at 100 lines and in 15 at 200.

### Bug 4: `yield from` is suggested in an `async def`, where it doesn't compile
```python
# old
def a():
    for row in sales: yield row
def b():
    for row in credits: yield row
async def c():
    for row in refunds: yield row
```
In the new file, the first two loops are `yield from sales` and `yield from credits`.

**Right:** line 6 is a near miss, and the exit code is 0. NOTES.md says that apart from `await`, a replacement that wouldn't compile in its function is only a near miss.

**Seen:** the suggestion `yield from refunds`, and exit code 1. Python refuses it: `'yield from' inside async function`.

### Known gaps, for the owner to decide
README.md or NOTES.md allows each of these. I tried them, and they could hurt.

A forgotten place exits with 0, and even `--near` doesn't list it:
- Two edits turn `convert(amount, …)` into `convert(Decimal(amount), …)`. The forgotten `convert(paid, code)` isn't listed, since both edits happened to be of `amount`.
- `log('sold')` and `log('paid')` gain different first arguments. The untouched `log('refund %s', c)` is taken to have one already.
- `legacy=True` is dropped from the ends of `convert(a, legacy=True)` and `convert(b, on=d, legacy=True)`. `convert(e, legacy=True, on=d)` isn't listed.
- `commit()` is inserted after two `save(…)` calls, and a function that had a `commit()` is deleted. Nothing is learned, so a third `save(c)` isn't listed.
- Both edits are inside one `if live:`. A call outside it that was edited for another reason isn't listed, and an untouched one is only a near miss.

A suggestion would break working code:
- Inverting two `if`s whose branches are like `due = convert(net, cur)` and `due = round(net, 2)` teaches `convert($1, $2)` to `round($1, 2)`, and suggests it elsewhere. The statements count as similar, so this may outlast the cure for bug 1.
- Moving two `convert(…)` statements and renaming them `exchange(…)` teaches deleting the third.
- Moving two `register(…)` statements into a folder that `--exclude` names teaches deleting the third.
- `[$1, unit]` to `[unit, $1]` is suggested for `[*pair, unit]`.

A call is listed for no good reason:
- Giving `mode=` once to `fx.convert` and once to `image.convert` makes `units.convert(c)` a likely omission.

## 2027-01-09, second review, at 29387c7
I found seven more bugs, each seen in the built program. They're numbered on from those above, which are still open, since no code has changed. Unless it says otherwise, each input is old/a.py and new/a.py.

Tried:
- 47 everyday refactorings, each around a forgotten call and around an edited one, and some 70 hand-written edits to imports, parameters, classes, handlers and calls.
- 6,000 random mixes of those refactorings with eight kinds of edit. The real change never suggested an edited call, listed a place twice or left a forgotten one off `--near`, and nothing panicked.
- 2,400 reorganized standard library files. Moving a few definitions, splitting a file and renaming one suggested nothing. Swapping, sorting and replacing definitions did (bug 6).
- 18 kinds of large edit, at 500 and 2,000 rows. All took under ten seconds but one (bug 9).
- OLD and NEW as links, files, `.` or inside a dot folder, a folder named `pkg.py`, a folder that became a file, hard links, and a path too long to list, with and without `--exclude`. I found nothing wrong there.

### Bug 5: an edit is lost if the code around it changed shape, so the forgotten call is missed
```python
# old
def sale(s):
    return convert(s.net, s.currency)
def duty(value, code):
    due = convert(value, code)
def refund(c):
    print(convert(c.paid, c.code))

# new
def sale(s):
    return convert(s.net, s.currency, day)
def duty(value, code):
    due: Money = convert(value, code, day)
def refund(c):
    print(convert(c.paid, c.code))
```
**Right:** `convert($1, $2)` to `convert($1, $2, day)`, with two supporting edits, line 6 as a likely omission, and exit code 1. That's rule 8, and it's what happens without `: Money`. README.md and NOTES.md excuse a statement that became another kind only for new arguments.

**Seen:** `0 changes learned, 0 likely omissions.`, no near miss, and exit code 0. With more edits the change is learned, but without this one.

The edit is also lost when:
- `due = convert(…)` and `return due` become `return convert(…)`, or the reverse
- `pay(convert(…))` becomes `pay(amount=convert(…))`
- `sum([convert(…) for …])` loses its square brackets
- `if convert(…) > cap:` gains `and live`
- that `if` becomes the `elif` of a new one, though README.md says that an edit still supports its change when its heading goes to another block

The last four lose a new argument too, as with `on=s.date` and `on=when`, though the statement keeps its kind.

### Bug 6: functions that trade places, or are replaced, are read as edits of each other
Bug 1 is about calls and statements. Here whole functions move, and nothing in them changes.
```python
# old
def net(s):
    audit(s.net)
    return s.net
def check(): pass
def vat(s):
    audit(s.vat)
    return s.vat
print(s.net)
```
In the new file, `vat` comes first and `net` comes after `check`.

**Right:** no change, and exit code 0. NOTES.md says that a statement that reads exactly as one that left somewhere else has moved.

**Seen:** the changes `s.net` to `s.vat` and `s.vat` to `s.net`, the suggestion `print(s.vat)`, and exit code 1. In standard library files, 15 of 581 swaps or sorts of definitions gave suggestions, such as `s == 0.0` to `s == l` in colorsys.py.

It hides forgotten calls too. Let b.py have two edits of `convert($1, $2)` to `convert($1, $2, day)`, and swap the first and last functions of this a.py:
```python
def refund(c):
    return convert(c.paid, c.code)
def check(): pass
def fee(c):
    return lookup(c.kind, c.year)
```
**Right:** the call in `refund` is a likely omission, and the exit code is 1.

**Seen:** it's only a near miss, as "new or was edited", and the exit code is 0.

Replacing a function also teaches, though NOTES.md says that adding or removing a whole one doesn't. Delete `sale(amount, code)` and `credit(amount, code)`, on either side of `check()`, and write unrelated `version()` and `today()` in their places. It suggests dropping the parameters of `refund(amount, code)`, and exits with 1.

### Bug 7: an edited import is lost if the next statement was edited too
The old folder has three files:
```python
# a.py
import fx
def sale(s):
    return fx.convert(s.net)

# b.py
import fx
def duty(code):
    print(fx.rate(code))

# c.py
import fx
def refund(c):
    return fx.convert(c.paid)
```
In the new folder every `fx` is `money`, apart from c.py's import, so `refund` now fails.

**Right:** c.py:1 is a likely omission, and the exit code is 1. NOTES.md says that editing an import can teach, and it does if a.py and b.py have an untouched `LIMIT = 1` after theirs.

**Seen:** `1 change learned, 0 likely omissions.`, no near miss, and exit code 0.

### Bug 8: dropping one named argument teaches overwriting any two
```python
# old
x = convert(a, on=day, legacy=True)
print(convert(b, legacy=True, on=day))
y = convert(c, to='EUR', rounding=UP)
```
In the new file, the first two calls have lost `legacy=True`.

**Right:** no suggestion, and exit code 0. The third call has no `legacy=`, and no edit added `on=day` or removed anything else.

**Seen:** the change `convert($1, $2=$3, $4=$5)` to `convert($1, on=day)`, the suggestion `y = convert(c, on=day)`, and exit code 1. Likewise `convert(c, on=paid, legacy=True)` is to become `convert(c, on=day)`, which changes its date.

### Bug 9: one regenerated table of numbers takes five minutes
```python
import random
for seed, side in enumerate(['old', 'new']):
    r = random.Random(seed)
    rows = ''.join(f'    {[r.randrange(100) for _ in range(10)]},\n' for _ in range(4000))
    open(f'{side}/a.py', 'w').write(f'RATES = [\n{rows}]\n')
```
**Right:** an answer in seconds, as for other tables of that size. The file is 180 KB.

**Seen:** 310 seconds, and a report of 340,000 lines, with 4,835 changes and 83,075 likely omissions. Such tables took 13 seconds at 1,000 rows and 49 at 2,000.

### Bug 10: `return` is suggested where it doesn't compile
```python
# old
def a():
    fail(1)
def b():
    fail(b)
async def d():
    yield 1
    fail(d)
```
In the new file, the first two calls are `return error(1)` and `return error(b)`.

**Right:** line 7 is a near miss, and the exit code is 0, by the same rule as in bug 4.

**Seen:** the suggestion `return error(d)`, and exit code 1. Python refuses it: `'return' with value in async generator`. Other suggestions that it refuses are a `return` inside `except*`, `async with` in a plain `def`, and `await` in a class body, outside any function.

### Bug 11: dropping a function's only parameter is printed with no replacement
```python
# old
def sale(config): return 1
def duty(config): return 2
def refund(config): return 3
```
In the new file, the first two are `sale()` and `duty()`.

**Right:** each `-` line has a `+` line, such as `+ (nothing)` or `+ def refund():`. SPEC.md asks for suggested replacements.

**Seen:** the pattern, both edits and the omission are each just `- config`, with no `+` line.

### More gaps, for the owner to decide
No rule forbids these, or NOTES.md allows them, but they could hurt.

A forgotten place exits with 0, and even `--near` doesn't list it:
- A half-made edit. Two calls go from `convert(a, b)` to `exchange(a, b, rounding=UP)`, and a third is only renamed. Both changes are reported with no omission.
- Two edits that came together. `print(convert(a, b))` becomes `log.info(convert(a, b, day))` twice. The untouched `y = convert(e, f)` isn't listed.
- A module that moved. Two imports of one name each teach `from tax.fx import $1` to `from money.fx import $1`. Neither `from tax.fx import spread, fee` nor `from tax.fx import lookup as find` is listed, though the second seems to fit the pattern as it's printed.

A forgotten call is only a near miss, with exit code 0:
- `total = total + convert(e, f)` became `total += convert(e, f)`, or `'due %s' % convert(g, h)` became an f-string. NOTES.md allows it, since the call is now inside more or fewer expressions. But README.md says that a forgotten call is found when its statement becomes another kind.

The wrong place is suggested:
- Two methods `convert(self, amount)` gain `on=None`. It's suggested for `deposit(self, amount)`, and a third `convert(self, net)` isn't listed.
