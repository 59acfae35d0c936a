#!/usr/bin/env python3
"""Runs the built program, $PROGRAM, on inputs that are long, wide or deep.

With no arguments it runs them all, several at a time. To run or time just some, name them:

    stet build && PROGRAM=tmp/main test/large.py many_edits sum_first
"""
import concurrent.futures
import functools
import os
import pathlib
import subprocess
import sys
import tempfile
import time
import typing


class Case(typing.NamedTuple):
    files: list  # the old text and the new text of each file
    summary: str  # what the report has to contain
    options: typing.Sequence = ()


# The function that makes each input's Case, by the input's name.
INPUTS = {}


def large_input(make):
    INPUTS[make.__name__] = make
    return make


def numbered(template, count):
    return "".join(template.format(n=n) for n in range(count))


def unchanged(text):
    return text, text


def dated(text):
    """Makes an edit that adds `on=day` at each @."""
    return text.replace("@", ""), text.replace("@", ", on=day")


def wrapped(text):
    """Makes an edit that wraps whatever is in angle brackets."""
    return text.replace("<", "").replace(">", ""), text.replace("<", "Decimal(").replace(">", ")")


def plain_calls(count):
    return numbered("v{n} = convert(a{n})\n", count)


def dated_calls(count):
    return numbered("v{n} = convert(a{n}, on=day)\n", count)


def dating_learned(count):
    return f"convert($1, on=day)\n\n  {count:,} supporting edits"


ONE_MISSED = "1 change learned, 1 likely omission."
FORGOTTEN = unchanged("z = convert(last)\n")
TWO_EDITS = dated("x = convert(a@)\ny = convert(b@)\n")


# Many files, edits or places.


@large_input
def many_files():
    filler = numbered("def f{n}(a, b):\n    return g(a.x + {n}, [b, 'k'])\n", 100)
    sites = [dated(f"{filler}v{n} = convert(a{n}@)\n") for n in range(11)]
    return Case(sites + [unchanged(filler)] * 500 + [FORGOTTEN], ONE_MISSED)


@large_input
def many_edits():
    return Case([(plain_calls(10_000), dated_calls(10_000)), FORGOTTEN], ONE_MISSED)


@large_input
def one_table():
    entries = numbered("  'k{n}': convert(a{n}@),\n", 5_000)
    return Case([dated(f"t = {{\n{entries}  'z': convert(last),\n}}\n")], ONE_MISSED)


@large_input
def unrelated_edits():
    before = numbered("v{n} = convert(a{n}, p{n})\n", 3_000)
    after = numbered("v{n} = convert(a{n}, q{n})\n", 3_000)
    return Case([(before, after), TWO_EDITS, FORGOTTEN], ONE_MISSED)


@large_input
def many_omissions():
    return Case([TWO_EDITS, unchanged(plain_calls(10_000))], "10,000 likely omissions")


@large_input
def many_new():
    return Case([TWO_EDITS, ("", plain_calls(10_000)), FORGOTTEN], "10,000 near misses")


@large_input
def many_imports():
    renamed = numbered("import old{n}\n", 2_000), numbered("import new{n}\n", 2_000)
    return Case([renamed, renamed, unchanged("import old7\n")], "2,000 changes learned, 1 likely omission.")


@large_input
def many_excluded():
    """Each of a thousand names is tried on each of 5,000 files, and only the last name matches any."""
    names = [f"*x{n}*.py" for n in range(999)] + ["m*0*.py"]
    files = [("", "print 'total'\n") if "0" in str(n) else ("", "") for n in range(5_000)]
    files[1:3] = TWO_EDITS, FORGOTTEN
    return Case(files, ONE_MISSED, [word for name in names for word in ("--exclude", name)])


# Each of Python's chains nests as deep as it's long.


@large_input
def deep():
    long_sum = "x = convert(c@)" + " + a" * 2_000 + "\n"
    return Case([TWO_EDITS, dated(long_sum), unchanged(long_sum.replace("@", ""))], ONE_MISSED)


@large_input
def deep_new():
    fees = "x = p + fee\ng(q + fee)\nz = r + fee\n"
    return Case([(fees, fees.replace("+", "-", 2)), ("", "t = a" + " + fee" * 2_000)], "2,000 near misses")


def renamed_in_chain(link, renamed):
    """Edits with no pattern are tried at each level. `renamed` has the numbers of the Xs that change."""
    first, *pieces = ("if X" + link * 400 + ": pass\n").split("X")

    def text(word):
        return first + "".join(f"{word if n in renamed else 'a'}{n}{piece}" for n, piece in enumerate(pieces))

    return Case([(text("p"), text("q")), (text("r"), text("s")), TWO_EDITS, FORGOTTEN], ONE_MISSED)


LINKS = {"sum": " + X", "calls": ".add(X)", "keys": "[X]", "choice": " if c else X", "elif": ": pass\nelif X"}
RENAMED = {"first": [0], "last": [400], "all": range(401)}
INPUTS.update(
    (f"{kind}_{where}", functools.partial(renamed_in_chain, link, renamed))
    for kind, link in LINKS.items()
    for where, renamed in RENAMED.items()
)


# Edits to an argument, which may teach a narrow change and a wide one.


@large_input
def partly_alike():
    arguments = ["amount", "s{n}.net", "a{n}", "amount * qty", "net({n})"]
    calls = "".join(f"v{n} = convert(<{arguments[n % 5].format(n=n)}>)\n" for n in range(10_000))
    return Case([wrapped(calls), FORGOTTEN], ONE_MISSED)


@large_input
def many_hosts():
    calls = numbered("f{n}(<amount>)\nv{n} = f{n}(<value>)\n", 500)
    return Case([wrapped(calls), unchanged("f7(last)\n")], "500 changes learned, 1 likely omission.")


@large_input
def listed_once():
    narrow_and_wide = wrapped("x = convert(<amount>)\nconvert(<value>)\nshow(<amount>)\n")
    missed = unchanged(numbered("v{n} = convert(amount)\n", 10_000))
    return Case([narrow_and_wide, missed], "2 changes learned, 10,000 likely omissions.")


@large_input
def deep_wrap():
    text = "x = <amount>" + " + a" * 2_000 + "\nconvert(<amount>)\ny = convert(<value>)\n"
    return Case([wrapped(text), FORGOTTEN], "2 changes learned, 1 likely omission.")


# Each of these takes quadratic time unless the search for a statement's partner is limited.


@large_input
def repeated():
    run = "x = convert(a@)\nx = convert(a)\ny = convert(b@)\nflush()\n" * 20
    before, after = dated(numbered("kept{n}()\n" + run, 100))
    return Case([(before, after.replace("kept", "added()\nkept")), TWO_EDITS], "4,002 supporting edits")


@large_input
def moved_and_edited():
    kept = numbered("kept{n}()\n", 6_000)
    return Case([(plain_calls(5_000) + kept, kept + dated_calls(5_000)), FORGOTTEN], dating_learned(5_000))


@large_input
def moved_far():
    backwards = "if live:\n" + "".join(f"  {line}\n" for line in reversed(dated_calls(5_000).splitlines()))
    return Case([(plain_calls(5_000), ""), ("", backwards), FORGOTTEN], dating_learned(5_000))


@large_input
def side_by_side():
    split = numbered("rate = fetch()\nv{n} = convert(a{n}, rate)\n", 5_000)
    return Case([(plain_calls(5_000), split), FORGOTTEN], "+ $1 = convert($2, rate)\n\n  5,000 supporting edits")


# New arguments. The calls are given values of their own, so no pattern fits.


@large_input
def many_dates():
    given = numbered("v{n} = convert(a{n}, on=d{n})\n", 2_000)
    files = [(plain_calls(2_000), given), unchanged(plain_calls(10_000))]
    return Case(files, "1 new argument, 10,000 likely omissions.")


@large_input
def many_arguments():
    before = numbered("f{n}(a)\nv{n} = f{n}(b)\n", 500)
    after = numbered("f{n}(a, x{n})\nv{n} = f{n}(b, y{n})\n", 500)
    others = unchanged(plain_calls(10_000) + "f7(last)\n")
    return Case([(before, after), others], "500 new arguments, 1 likely omission.")


@large_input
def repeated_dates():
    given_in_pairs = "".join(f"v{n} = convert(a{n}, on=d{n // 2})\n" for n in range(2_000))
    rest = plain_calls(10_000).removeprefix(plain_calls(2_000))
    return Case([(plain_calls(10_000), given_in_pairs + rest)], "1 new argument, 8,000 likely omissions.")


@large_input
def deep_dates():
    """Each call in a chain is shown with all those before it, so the report itself is quadratic."""
    before = "t = s" + numbered(".add(a{n})", 150)
    after = "t = s" + numbered(".add(a{n}, on=d{n})", 150)
    return Case([(before, after), unchanged(before)], "1 new argument, 150 likely omissions.")


# Calls that are wrapped as well as edited.


@large_input
def many_wrapped():
    rounded = numbered("v{n} = round(convert(a{n}, on=d{n}), 2)\n", 2_000)
    return Case([(plain_calls(2_000), rounded), FORGOTTEN], "0 changes learned, 1 new argument, 1 likely omission.")


@large_input
def wrapped_in_list():
    items = numbered("  convert(a{n}),\n", 2_000)
    awaited = numbered("  await convert(a{n}, on=d{n}),\n", 2_000)
    lists = f"t = [\n{items}  convert(last),\n]\n", f"t = [\n{awaited}  added,\n  convert(last),\n]\n"
    return Case([lists], "2,000 supporting edits")


@large_input
def deep_wrapper():
    """One wrapper is as deep as it's long, and another holds a call of the function at each level."""
    before = "x = convert(a)\ny = convert(b)\nz = convert(c)\n"
    fees, calls = " + fee" * 2_000, " + convert(e, on=r)" * 2_000
    after = f"x = convert(a, on=p){fees}\ny = -convert(b, on=q)\nz = convert(d){calls}\n"
    return Case([(before, after), FORGOTTEN], "on=\n\n  2 supporting edits")


# Calls that are edited as the code around them is reshaped.


def annotated_calls(count):
    return numbered("v{n}: T{n} = convert(a{n}, on=day)\n", count)


@large_input
def many_reshaped():
    return Case([(plain_calls(5_000), annotated_calls(5_000)), FORGOTTEN], dating_learned(5_000))


@large_input
def reshaped_in_a_run():
    return Case([(plain_calls(5_000), annotated_calls(5_000) + "added()\n"), FORGOTTEN], dating_learned(5_000))


@large_input
def many_joined():
    split = numbered("v{n} = convert(a{n})\nkept{n}()\nif v{n} > cap{n}: go{n}()\n", 2_000)
    joined = numbered("kept{n}()\nif convert(a{n}, on=day) > cap{n}: go{n}()\n", 2_000)
    return Case([(split, joined), FORGOTTEN], dating_learned(2_000))


@large_input
def new_branch():
    before, after = dated(numbered("elif convert(a{n}@) > cap{n}: go{n}()\n", 400))
    branches = before.removeprefix("el"), "if closed: pass\n" + after
    return Case([branches, TWO_EDITS, FORGOTTEN], dating_learned(402))


@large_input
def new_term():
    before, after = dated("t = convert(a@)" + numbered(" + fee{n}(b)", 2_000))
    return Case([(before, after + " + tax"), TWO_EDITS, FORGOTTEN], dating_learned(3))


# Code that trades places.


@large_input
def many_turned():
    before = numbered("v{n} = convert(a{n}) > limit(b{n})\n", 5_000)
    after = numbered("v{n} = limit(b{n}) < convert(a{n}, on=day)\n", 5_000)
    return Case([(before, after), FORGOTTEN], dating_learned(5_000))


@large_input
def many_swapped():
    one, other = "v{n} = convert(a{n})\n", "w{n} = limit(b{n})\n"
    between, ending = "kept{n}()\nkept{n}(1)\n", "kept{n}(2)\nkept{n}(3)\n"
    before = numbered(one + between + other + ending, 2_000)
    after = numbered(other + between + one + ending, 2_000)
    return Case([(before, after), TWO_EDITS], "1 change learned, 2,000 likely omissions.")


@large_input
def many_functions():
    functions = [dated(f"def f{n}(a):\n  return convert(b{n}@)\n") for n in range(5_000)]
    backwards = "".join(old for old, _ in functions), "".join(new for _, new in reversed(functions))
    return Case([backwards, FORGOTTEN], dating_learned(5_000))


def check(name):
    """Returns how many seconds the program took."""
    case = INPUTS[name]()
    command = [os.path.abspath(os.environ["PROGRAM"]), *case.options, "old", "new"]
    with tempfile.TemporaryDirectory(dir=".") as top:
        for side, folder in enumerate(["old", "new"]):
            path = pathlib.Path(top, folder)
            path.mkdir()
            for number, texts in enumerate(case.files):
                (path / f"m{number}.py").write_text(texts[side])
        start = time.monotonic()
        run = subprocess.run(command, cwd=top, capture_output=True, text=True, timeout=60)
        seconds = time.monotonic() - start
    assert run.returncode == 1 and case.summary in run.stdout, (name, run.stderr, run.stdout[-500:])
    return seconds


def main(names):
    if not INPUTS.keys() >= set(names):
        sys.exit(f"The inputs are: {' '.join(INPUTS)}")
    with concurrent.futures.ThreadPoolExecutor(min(4, os.cpu_count() or 1)) as pool:
        for name, seconds in zip(names, pool.map(check, names)):
            print(f"{name}: {seconds:.1f} s")


if __name__ == "__main__":
    main(sys.argv[1:] or list(INPUTS))
