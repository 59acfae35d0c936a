# Reviews

## 2027-01-09, at f1bf542
I found four bugs, each seen in the built program. Unless it says otherwise, each input is old/a.py and new/a.py.

Tried, with nothing else found:
- Some 80 hand-written edits: calls, imports, decorators, handlers, f-strings, look-alike comments and strings, a moved root and a project inside another.
- 1,200 draws of known edits to standard library files, 6,000 of edits to neighboring statements, and 2,500 sorted lists. In 5,000 draws of random changes to real syntax trees, nothing panicked or was unprintable.
- Odd file names and encodings, a file cut short, links, a named pipe, a full or closed output, and the edges of `--exclude`. I didn't try a dead mount or a folder that can't be listed.
- Tables of 4,000 edited rows, 30,000 changed numbers and 800 `elif`s. None took more than about two seconds.

### Bug 1: when two calls trade places, a forgotten one is missed, or a renaming is invented
```python
# old
def sale(s):
    return convert(s.net, s.currency)
def duty(value, code):
    print(convert(value, code))
def refund(c):
    return {'net': convert(c.paid, c.code), 'id': c.id, 'fee': lookup(c.kind, c.year)}

# new
def sale(s):
    return convert(s.net, s.currency, day)
def duty(value, code):
    print(convert(value, code, day))
def refund(c):
    return {'fee': lookup(c.kind, c.year), 'id': c.id, 'net': convert(c.paid, c.code)}
```
**Right:** line 6 is a likely omission, and the exit code is 1. README.md says that a forgotten call is found when "the arguments or entries around it are reordered". NOTES.md says that a statement, or an expression within one function, that reads exactly as one that left somewhere else has moved, and is searched.

**Seen:** `1 change learned, 0 likely omissions.` and exit code 0. The call is only a near miss, as "new or was edited".

The same happens when:
- named arguments, unnamed ones or list items trade places around a third
- `convert(paid, code) > limit(year)` becomes `limit(year) < convert(paid, code)`
- `due = convert(paid, code)` and `fee = lookup(kind, year)` trade places around `check()`, or between an `if` and its `else`. They share no name, so NOTES.md's exception for a similar statement doesn't cover them.

Two such swaps teach a change that nobody made:
```python
# old
x = convert(a, b) > limit(k, y)
z = convert(c, d) + limit(j, y)
print(convert(e, f))

# new
x = limit(k, y) < convert(a, b)
z = limit(j, y) + convert(c, d)
print(convert(e, f))
```
**Right:** no change, and exit code 0, since every call is as it was.

**Seen:** two changes, `convert` to `limit` and `limit` to `convert`, the suggestion `print(limit(e, f))`, and exit code 1.

### Bug 2: dropping the arguments of neighboring calls hides the forgotten one
```python
# old
def sale(s):
    refresh(s.net + s.vat - fee)
    refresh(s)
def credit(c):
    refresh(c.net + c.vat - fee)
    refresh(c)
def refund(paid):
    refresh(paid)
```
In the new file, the first four calls are `refresh()`, and the last is untouched.

**Right:** `refresh($1)` to `refresh()`, with four supporting edits, line 8 as a likely omission, and exit code 1. That's rule 8. It's rule 9 too, since line 8 is listed if only lines 3 and 6 are edited.

**Seen:** a change of the two statements `refresh($1.net + $1.vat - fee)` and `refresh($1)` together, with two supporting edits. There's no omission, no near miss and no unexplained difference, and the exit code is 0.

### Bug 3: sorting a long run of statements teaches deleting them
```python
open('old/a.py', 'w').write(''.join(f"register('c{i * 59 % 80}')\n" for i in range(80)))
open('new/a.py', 'w').write(''.join(f"register('c{i}')\n" for i in range(80)))
```
Both files have the same 80 lines, from `register('c0')` to `register('c79')`.

**Right:** no change, and exit code 0. Nothing was removed, and NOTES.md says that a statement that reads exactly as one that left somewhere else has moved.

**Seen:** the change `register($1)` to `(nothing)`, whose two supporting "removals" are both still in the new file. It suggests deleting eight more lines, and exits with 1.

With lines like `register('c007', 123)` in random order, sorting taught a removal in none of 20 tries at 40 lines, in 6 at 100 lines and in 15 at 200.

### Bug 4: `yield from` is suggested in an `async def`, where it doesn't compile
```python
# old
def a():
    for row in sales: yield row
def b():
    for row in credits: yield row
async def c():
    for row in refunds: yield row
```
In the new file, the first two loops are `yield from sales` and `yield from credits`.

**Right:** line 6 is a near miss, and the exit code is 0. NOTES.md says that apart from `await`, a replacement that wouldn't compile in its function is only a near miss.

**Seen:** the suggestion `yield from refunds`, and exit code 1. Python refuses it: `'yield from' inside async function`.

### Known gaps, for the owner to decide
README.md or NOTES.md allows each of these. I tried them, and they could hurt.

A forgotten place exits with 0, and even `--near` doesn't list it:
- Two edits turn `convert(amount, …)` into `convert(Decimal(amount), …)`. The forgotten `convert(paid, code)` isn't listed, since both edits happened to be of `amount`.
- `log('sold')` and `log('paid')` gain different first arguments. The untouched `log('refund %s', c)` is taken to have one already.
- `legacy=True` is dropped from the ends of `convert(a, legacy=True)` and `convert(b, on=d, legacy=True)`. `convert(e, legacy=True, on=d)` isn't listed.
- `commit()` is inserted after two `save(…)` calls, and a function that had a `commit()` is deleted. Nothing is learned, so a third `save(c)` isn't listed.
- Both edits are inside one `if live:`. A call outside it that was edited for another reason isn't listed, and an untouched one is only a near miss.

A suggestion would break working code:
- Inverting two `if`s whose branches are like `due = convert(net, cur)` and `due = round(net, 2)` teaches `convert($1, $2)` to `round($1, 2)`, and suggests it elsewhere. The statements count as similar, so this may outlast the cure for bug 1.
- Moving two `convert(…)` statements and renaming them `exchange(…)` teaches deleting the third.
- Moving two `register(…)` statements into a folder that `--exclude` names teaches deleting the third.
- `[$1, unit]` to `[unit, $1]` is suggested for `[*pair, unit]`.

A call is listed for no good reason:
- Giving `mode=` once to `fx.convert` and once to `image.convert` makes `units.convert(c)` a likely omission.
