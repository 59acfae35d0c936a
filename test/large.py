#!/usr/bin/env python3
"""Runs the built program, $PROGRAM, on inputs that are long, wide or deep."""
import os
import pathlib
import subprocess
import time


def check(name, files, summary, options=()):
    """Each of `files` is the old text of a file and its new text."""
    for side, folder in enumerate(["old", "new"]):
        path = pathlib.Path(name, folder)
        path.mkdir(parents=True)
        for number, texts in enumerate(files):
            (path / f"m{number}.py").write_text(texts[side])
    start = time.monotonic()
    command = [os.environ["PROGRAM"], *options, "old", "new"]
    run = subprocess.run(command, cwd=name, capture_output=True, text=True, timeout=60)
    print(f"{name}: {time.monotonic() - start:.1f} s")
    assert run.returncode == 1 and summary in run.stdout, (name, run.stderr, run.stdout[-500:])


def edited(text):
    return text.replace("@", ""), text.replace("@", ", on=day")


ONE_MISSED = "1 change learned, 1 likely omission."
FORGOTTEN = edited("z = convert(last)\n")
TWO_EDITS = edited("x = convert(a@)\ny = convert(b@)\n")

filler = "".join(f"def f{n}(a, b):\n    return g(a.x + {n}, [b, 'k'])\n" for n in range(100))
sites = [edited(f"{filler}v{n} = convert(a{n}@)\n") for n in range(11)]
check("many_files", sites + [(filler, filler)] * 500 + [FORGOTTEN], ONE_MISSED)

statements = "".join(f"v{n} = convert(a{n}@)\n" for n in range(10_000))
check("many_edits", [edited(statements), FORGOTTEN], ONE_MISSED)

entries = "".join(f"  'k{n}': convert(a{n}@),\n" for n in range(5_000))
check("one_table", [edited(f"t = {{\n{entries}  'z': convert(last),\n}}\n")], ONE_MISSED)

unrelated = tuple("".join(f"v{n} = convert(a{n}, {word}{n})\n" for n in range(3_000)) for word in "pq")
check("unrelated_edits", [unrelated, TWO_EDITS, FORGOTTEN], ONE_MISSED)

check("many_omissions", [TWO_EDITS, edited(statements.replace("@", ""))], "10,000 likely omissions")

written = "", statements.replace("@", "")
check("many_new", [TWO_EDITS, written, FORGOTTEN], "10,000 near misses")

fees = "x = p + fee\ng(q + fee)\nz = r + fee\n"
check("deep_new", [(fees, fees.replace("+", "-", 2)), ("", "t = a" + " + fee" * 2_000)], "2,000 near misses")

chain = "x = convert(c@)" + " + a" * 2_000 + "\n"
check("deep", [TWO_EDITS, edited(chain), edited(chain.replace("@", ""))], ONE_MISSED)

# Each of Python's chains nests as deep as it's long. Edits with no pattern are tried at each level.
links = {"sum": " + X", "calls": ".add(X)", "keys": "[X]", "choice": " if c else X", "elif": ": pass\nelif X"}
for kind, link in links.items():
    chain = "if X" + link * 400 + ": pass\n"
    first, *pieces = chain.split("X")
    for where, changed in {"first": [0], "last": [400], "all": range(401)}.items():
        def text(word):
            return first + "".join(f"{word if n in changed else 'a'}{n}{piece}" for n, piece in enumerate(pieces))

        check(f"{kind}_{where}", [(text("p"), text("q")), (text("r"), text("s")), TWO_EDITS, FORGOTTEN], ONE_MISSED)


def wrapped(text):
    return text.replace("<", "").replace(">", ""), text.replace("<", "Decimal(").replace(">", ")")


arguments = ["amount", "s{n}.net", "a{n}", "amount * qty", "net({n})"]
partly_alike = "".join(f"v{n} = convert(<{arguments[n % 5].format(n=n)}>)\n" for n in range(10_000))
check("partly_alike", [wrapped(partly_alike), FORGOTTEN], ONE_MISSED)

hosts = "".join(f"f{n}(<amount>)\nv{n} = f{n}(<value>)\n" for n in range(500))
check("many_hosts", [wrapped(hosts), wrapped("f7(last)\n")], "500 changes learned, 1 likely omission.")

narrow_and_wide = wrapped("x = convert(<amount>)\nconvert(<value>)\nshow(<amount>)\n")
missed = wrapped("".join(f"v{n} = convert(amount)\n" for n in range(10_000)))
check("listed_once", [narrow_and_wide, missed], "2 changes learned, 10,000 likely omissions.")

sums = "x = <amount>" + " + a" * 2_000 + "\nconvert(<amount>)\ny = convert(<value>)\n"
check("deep_wrap", [wrapped(sums), FORGOTTEN], "2 changes learned, 1 likely omission.")

# Each of these takes quadratic time unless the search for a statement's partner is limited.
repeated = "x = convert(a@)\nx = convert(a)\ny = convert(b@)\nflush()\n"
before, after = edited("".join(f"kept{n}()\n{repeated * 20}" for n in range(100)))
added = after.replace("kept", "added()\nkept")
check("repeated", [(before, added), TWO_EDITS], "4,002 supporting edits")

before, after = edited("".join(f"v{n} = convert(a{n}@)\n" for n in range(5_000)))
unchanged = "".join(f"kept{n}()\n" for n in range(6_000))
moved = before + unchanged, unchanged + after
check("moved_and_edited", [moved, FORGOTTEN], "convert($1, on=day)\n\n  5,000 supporting edits")

backwards = "if live:\n" + "".join(f"  {line}\n" for line in reversed(after.splitlines()))
check("moved_far", [(before, ""), ("", backwards), FORGOTTEN], "convert($1, on=day)\n\n  5,000 supporting edits")

splits = "".join(f"rate = fetch()\nv{n} = convert(a{n}, rate)\n" for n in range(5_000))
check("side_by_side", [(before, splits), FORGOTTEN], "+ $1 = convert($2, rate)\n\n  5,000 supporting edits")

# Each call is given a value of its own, so no pattern fits.
dated = "".join(f"v{n} = convert(a{n}, on=d{n})\n" for n in range(2_000))
undated = statements.replace("@", "")
first_calls = "".join(undated.splitlines(keepends=True)[:2_000])
check("many_dates", [(first_calls, dated), (undated, undated)], "1 new argument, 10,000 likely omissions.")

functions = "".join(f"f{n}(a)\nv{n} = f{n}(b)\n" for n in range(500))
given = "".join(f"f{n}(a, x{n})\nv{n} = f{n}(b, y{n})\n" for n in range(500))
others = undated + "f7(last)\n"
check("many_arguments", [(functions, given), (others, others)], "500 new arguments, 1 likely omission.")

pairs = "".join(f"v{n} = convert(a{n}, on=d{n // 2})\n" for n in range(2_000))
check("repeated_dates", [(undated, pairs + undated[len(first_calls):])], "1 new argument, 8,000 likely omissions.")

# Each call in a chain is shown with all those before it, so the report itself is quadratic.
added = "".join(f".add(a{n}, on=d{n})" for n in range(150))
chain = "t = s" + "".join(f".add(a{n})" for n in range(150))
check("deep_dates", [(chain, f"t = s{added}"), (chain, chain)], "1 new argument, 150 likely omissions.")

# Calls that are wrapped as well as edited.
rounded = "".join(f"v{n} = round(convert(a{n}, on=d{n}), 2)\n" for n in range(2_000))
check("many_wrapped", [(first_calls, rounded), FORGOTTEN], "0 changes learned, 1 new argument, 1 likely omission.")

items = "".join(f"  convert(a{n}),\n" for n in range(2_000))
awaited = "".join(f"  await convert(a{n}, on=d{n}),\n" for n in range(2_000))
lists = f"t = [\n{items}  convert(last),\n]\n", f"t = [\n{awaited}  added,\n  convert(last),\n]\n"
check("wrapped_in_list", [lists], "2,000 supporting edits")

# One wrapper is as deep as it's long, and another holds a call of the function at each level.
short = "x = convert(a)\ny = convert(b)\nz = convert(c)\n"
long = f"x = convert(a, on=p){' + fee' * 2_000}\ny = -convert(b, on=q)\nz = convert(d){' + convert(e, on=r)' * 2_000}\n"
check("deep_wrapper", [(short, long), FORGOTTEN], "on=\n\n  2 supporting edits")


def numbered(template, count=5_000):
    return "".join(template.format(n=n) for n in range(count))


def learned(count):
    return f"convert($1, on=day)\n\n  {count:,} supporting edits"


# Calls that are edited as the code around them is reshaped.
plain = numbered("v{n} = convert(a{n})\n")
annotated = numbered("v{n}: T{n} = convert(a{n}, on=day)\n")
check("many_reshaped", [(plain, annotated), FORGOTTEN], learned(5_000))
check("reshaped_in_a_run", [(plain, annotated + "added()\n"), FORGOTTEN], learned(5_000))

split = numbered("v{n} = convert(a{n})\nkept{n}()\nif v{n} > cap{n}: go{n}()\n", 2_000)
joined = numbered("kept{n}()\nif convert(a{n}, on=day) > cap{n}: go{n}()\n", 2_000)
check("many_joined", [(split, joined), FORGOTTEN], learned(2_000))

branches = edited(numbered("elif convert(a{n}@) > cap{n}: go{n}()\n", 400))
check("new_branch", [(branches[0][2:], "if closed: pass\n" + branches[1]), TWO_EDITS, FORGOTTEN], learned(402))

terms = edited("t = convert(a@)" + numbered(" + fee{n}(b)", 2_000))
check("new_term", [(terms[0], terms[1] + " + tax"), TWO_EDITS, FORGOTTEN], learned(3))

# Code that trades places.
turned = numbered("v{n} = convert(a{n}) > limit(b{n})\n"), numbered("v{n} = limit(b{n}) < convert(a{n}, on=day)\n")
check("many_turned", [turned, FORGOTTEN], learned(5_000))

traded = "v{n} = convert(a{n})\n", "kept{n}()\nkept{n}(1)\n", "w{n} = limit(b{n})\n", "kept{n}(2)\nkept{n}(3)\n"
swapped = numbered("".join(traded), 2_000), numbered("".join(traded[n] for n in [2, 1, 0, 3]), 2_000)
check("many_swapped", [swapped, TWO_EDITS], "1 change learned, 2,000 likely omissions.")

methods = [edited(f"def f{n}(a):\n  return convert(b{n}@)\n") for n in range(5_000)]
backwards = "".join(old for old, _ in methods), "".join(new for _, new in reversed(methods))
check("many_functions", [backwards, FORGOTTEN], learned(5_000))

imports = numbered("import old{n}\n", 2_000), numbered("import new{n}\n", 2_000)
check("many_imports", [imports, imports, ("import old7\n",) * 2], "2,000 changes learned, 1 likely omission.")

# Each of a thousand names is tried on each of 5,000 files, and only the last name matches any.
names = [f"*x{n}*.py" for n in range(999)] + ["m*0*.py"]
options = [word for name in names for word in ("--exclude", name)]
files = [("", "print 'total'\n") if "0" in str(n) else ("", "") for n in range(5_000)]
files[1:3] = TWO_EDITS, FORGOTTEN
check("many_excluded", files, ONE_MISSED, options)
