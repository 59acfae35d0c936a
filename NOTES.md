# Notes

## Rules that must always hold
1. Applying a learned pattern to each of its supporting edits gives exactly the syntax that the person wrote.
2. No pattern is learned from fewer than two edits, in different places.
3. A replacement never uses a blank that its match doesn't fill.
4. A place that was already changed is never suggested.
5. A suggestion is the pattern applied to the code that is really there, and it changes that code.
6. I'm never told that all is well when a file couldn't be read or parsed.
7. My files are only read. They're never changed or run.
8. If one pattern reproduces all my edits to a function's calls, I'm shown one change, and every edit supports it.
9. Making that same edit in one more place never hides another forgotten place.
10. I'm never told that all is well when there was nothing to compare.
11. A place that still fits a learned change, and isn't finished, is listed, whether or not I touched it.
12. Every call of the function that lacks a new argument is listed under it, and no call that has it is.
13. A new argument never comes with a suggested value.
14. A call that I already changed is never a likely omission.
15. Wrapping or unwrapping a call never teaches that its function was renamed, whatever else I did to its arguments.
16. A file that I left out is never read, and nothing in the report comes from it.
17. `--exclude` leaves out nothing but what I named.
18. Reshaping the code around an edited call, within README.md's rule for reshaped code, never loses that edit.
19. Functions, or calls of different functions, that only traded places teach no renaming and hide no forgotten place.
20. A change never drops or overwrites a named argument that its edits left as it was.

## Other rules
- A place is the code that a pattern matches, so a call beside or inside an edited one can still be suggested. The name in an edited call counts as changed.
- Code that fits a change's pattern and surroundings, and that the change would alter, is a near miss if it isn't listed already, under that change or one that it repeats. That covers code that's new, was edited for another reason, was wrapped or pulled into a variable, or is around an edited call, and any place that the rules below keep from being suggested. It gets no replacement, and doesn't affect the exit code.
- Finished work isn't listed. That's the result of one of the change's supporting edits, or, if the change adds code that it spells out, a place that already reads as the replacement does.
- For a change of `amount` to `Decimal(amount)`, the `amount` in `convert(Decimal(amount * qty), c)` isn't finished, so it's a near miss. But if that call is a supporting edit of a wider change that shares some of its edits, it counts as listed already.
- A swap has no finished form that can be told by sight, so a new call whose arguments are already in the new order is a near miss.
- A call that was only wrapped, or pulled out into a variable, counts as changed, since that may be the person's own way to make the change.
- A call was wrapped if, where it stood, there's now a larger expression that holds a call of the same function, spelled alike, with any arguments. That doesn't apply if the larger expression is itself such a call, or if the old call had one in its arguments. Unwrapped is the same, with old and new exchanged.
- For wrapping, `other.convert` isn't the same function as `convert`. So `convert(a)` to `other.convert(convert(b))` is a wrapping, and so is `q.filter(a)` to `q.filter(live).filter(a)`.
- If such a call's arguments were edited too, the edit supports a change only as a whole. Otherwise it's one difference with no pattern, and nothing is learned from its parts. Its arguments are searched as reworked code is, so one that's now inside more or fewer expressions is only a near miss itself.
- Editing the inner call in `convert(convert(a, b), c)` changes the outer one, so that's only a near miss. Rules 4 and 9 clash there, and rule 4 wins. If both calls are edited, they don't support a change. Nor does any call whose argument was also edited in some other way, since no pattern gives it exactly.
- Where code was moved, indented or wrapped, what's inside it is still searched, but the statement or expression itself counts as changed. The exceptions are code that traded places, a statement that stayed in its block, and an argument that a change's own edit wrapped, which that change still searches.
- An expression is still searched when the code around it in its function is reworked, as from `x = f(a)` to `return f(a)`, if it's inside as many expressions as before. A lone name or literal isn't followed like that.
- For an edited call in reshaped code, the smallest piece of changed code counts: an expression, a statement, and then a run of changed statements. A call that reads exactly as an old one did isn't an edited one.
- Further apart in one function, or in a run that has several, two calls are the same if each is the only edited call of its function in its statement, and one has two thirds of the other's names and literals.
- If two edits were also reshaped in the same way, as by annotating both, the edit of the call is one change, and the whole with its reshaping is another. So a forgotten call is found in any statement, and one in an assignment is listed under both.
- An `if` that becomes an `elif` was reshaped, and not put in a block.
- A call that differs only by a variable that came or went, as `pay(due)` does from `pay(convert(a))`, wasn't edited.
- A call that was wrapped as its statement became another kind, as from `x = f(a)` to `return round(f(b))`, keeps the rules for wrapped calls. But `yield` and `+=` wrap nothing, and if a whole sum gains a term, as from `f(a) + x` to `f(b) + x + y`, the call in it wasn't wrapped.
- A change that wraps code isn't suggested inside a larger expression that was just given that wrapper, or more or less of it, as `amount` is in `Decimal(amount * qty)`. Unless it's about a function's calls, nor is it suggested inside any new wrapper on the argument where its own edits were made. Inside an edit that the change itself would make, it still is.
- An insertion isn't suggested at a place where the person has inserted some other statement that isn't an import or a definition.
- Where a blank for one piece of code takes a starred argument of a call, there's a suggestion only if that argument and the unnamed ones after it stay as they are, and are still that call's last unnamed arguments. Otherwise it's a near miss, for being called in another way. That includes a blank in the surroundings, as in `convert($1, <here>)`. My own edits to such calls support their change like any others.
- If the replacement also renames that function, the call is the outermost one with a new name, or one that has all of several unnamed arguments. So `convert(*a)` isn't to become `round(exchange(*a))`, which has the shape of `exchange(Decimal(*a))`.
- The rule for starred arguments holds for the items of a list, a tuple or a set too. Several of one kind are told apart by their order, and one that becomes another kind or a call counts as renamed. A suggestion for a class's bases or `**options` may still be wrong.
- The order of named arguments matters to a change. Adding `on=day` first in one call and last in another has no pattern, so it's a new argument, and once `legacy=True` was dropped from the ends of calls, one that has it in the middle isn't listed.
- A pattern that takes a named argument which an edit kept, or just its name or its value, into a blank, and then spells it out anew, isn't a pattern for that edit. That goes for rule 8 too.
- If a blank would drop or alter a named argument that the change's edits only ever kept, that place is a near miss, for being called in another way.
- Shared surroundings are kept only if they name something, such as `tax(<here>)`, `total = <here>` or `if live:`. A bare `return <here>` is taken to be chance, and so is the function or class that the examples are in. An untouched match outside them is a near miss, even if the edits share them only by all being in one `if` or one statement.
- `await f(a)` is suggested even in a function that isn't `async`. Another replacement is only a near miss if it wouldn't compile in its statement, given whether that's in a function and in a loop. Nothing else around it is considered, so some suggestions don't compile.
- A match has to spell out a name or a literal. `self` and `cls` don't count, and nor do `None`, `True`, `False`, `''`, `...` and single digits, except in a comparison.
- Edits that do the same thing to the same argument of one function are one change, in any order, and whichever of the arguments look alike. So are those in other named surroundings, such as `rates[<here>]` or `total = <here>`. An edit's surroundings are the nearest that name something, and the nearest call.
- `show(f(a, day))` is an edit to f and not to show. So once f has a pattern of its own, the same edit to g doesn't join it just because both results go to show. The same goes for removing `float(…)` and `int(…)` from an argument.
- If all those arguments look alike, the pattern is about the argument alone, and an edit that does something different doesn't widen it. Otherwise such a narrow change is listed only if it explains an edit that no wider one does.
- If such a wider change and any other would add the same code to one argument, or only remove the same code, it's listed once, under the wider one. But if they only insert code, as in adding an argument, a narrow change and a wide one both suggest it.
- Calls of different functions share a pattern only if they don't have patterns of their own, or if one pattern does the same thing inside an argument of all of them. So wrapping the arguments of `fx.convert` and `fx.rate` is one change, as `fx.$1($2)`, but adding an argument to each is two.
- A statement that was both moved and edited is followed if it keeps two thirds of its names and literals, and if it leaves its function, at least two that aren't `None`, a digit or the like. There it also has to keep them all, or keep one that at most 16 removed statements have. A heading is followed apart from its block. Otherwise it's taken for a removal and an addition, unless a call in it is followed as in reshaped code. A statement that lands just where a similar one left is taken for an edit of that one, unless the next rule parts them.
- Code isn't an edit of what stood in its place if they call different functions, and each turns up elsewhere, as it was or edited. One's turning up will do if it has a call, and the two don't look like a renaming or a wrapping. A call, a statement or a definition that reads as it did may turn up anywhere, and other code within its function. That only holds if at least as many copies of it came as went.
- Within one block, statements that traded places or were sorted have moved whatever they call, unless two that stand in one place have just the same names and literals, as `rate(a, b)` and `rate(b, a)` do.
- Two calls of the same function that trade places have moved only if their whole statements did, within one block. Otherwise they're taken for edits of each other.
- Moving a statement or a definition is no difference. But a statement with a block is a removal and an addition if it moves and more than its calls' arguments change. An expression that traded places is a difference at each place, or two for a named argument, and supports a change only as part of code that holds both, as a swap of arguments does.
- A statement that reads exactly as one that left somewhere else is taken to have moved, and is searched, even if it was typed or edited. So is such an expression, within one function. But if the change was made just where that code stood in the same list or block, as when `[2023, 2024]` becomes `[2024, 2025]`, it's only a near miss. So it is if a new argument was added there. Either way, that holds under every change and new argument.
- A statement that was added once accounts for one removal of it, as a move. If it was added at least twice more often than it was removed, each addition counts as an insertion. So inserting `commit()` twice teaches nothing if a function that had one was deleted.
- Removing a block teaches nothing if one of its statements turns up somewhere else. Edits that always come with putting their statement in a block, or taking it out, are part of that change.
- Splits, joins and replacements of statements that stand side by side each count as an edit. An insertion or a removal that touches some other edit counts only as part of that one.
- A function or a class is compared with the one of its name in the same block, wherever that stands. One that's replaced by another that shares no name with it anywhere, apart from `self` or `cls`, was removed and added. Literals aren't names.
- Adding or removing a whole import, function, class or file teaches nothing. Editing one can.
- An old import and a new one that stand between the same unchanged statements are one edited import. Among several, those go together that share words, then those whose names are used equally often, and then those of one kind, in order. If that leaves more on one side than the other, they were removed and added.
- A pattern drops a run of arguments only if every example dropped some there, or if it removes the whole statement.
- A removal is suggested even if the statement is the only one in its block, which then needs a `pass`.
- A pattern reaches at most twelve levels of syntax out from what changed. Each term of a sum is a level.
- A statement or an expression of more than some 1,000 nodes isn't used as context. In such a statement, a replacement is only checked to be valid in the code near it.
- Changes are listed with the fewest omissions per supporting edit first, and finished ones last. One with more omissions than edits has a caution.
- An edit adds a named argument if the call gains that name, in any position and whatever else was edited in its arguments. Each name counts separately. It adds an unnamed one if the call gains just one, and its other arguments, named or not, stay as they were. That's known by its position, taking the last if several fit.
- An argument was only named or renamed if its value is just that of one that's gone from the call. So `f(a, b)` to `f(a, to=b.upper())` adds `to=`.
- Two or more edits that add the same argument to one function make a new argument, unless one change has all those edits, or their values are all alike and some change has one of them. Values are alike if they have the same syntax, so `sale.date` and `bill.date` aren't.
- The function has to keep its last name, and its spelling is the one after the edit. An old call supports it at most once.
- A call that was also wrapped or unwrapped supports a new argument like any other, unless the larger expression holds several calls of the function. It's shown alone, the wrapper is no part of its surroundings, and the edit is still one difference with no pattern.
- A call in the arguments of a wrapped and edited call supports no new argument of its own. So `rate` gains nothing when `convert(rate(a))` becomes `round(convert(rate(a, on=day)))`.
- A change whose edits do nothing but add new arguments isn't shown or counted. Any other stays, even if it lists the same call. Adding a new argument isn't a difference with no pattern, but dropping the named argument that stood in its place is one.
- A call has a named argument if it has that name. It has an unnamed one if it's a supporting call, or has more unnamed arguments than any of those had before, not counting its own starred ones, which may be empty. Elsewhere a starred argument counts as one, even in what a supporting call had before.
- A call that lacks a new argument is a near miss for the first of these that applies. It's called in another way: the edits all spell the function alike and it doesn't, or it has `**`, or for a named argument it has more unnamed ones than any supporting call had before, or for an unnamed one it has a `*` or a name that no supporting call had. It's new or was edited, which includes a call that was wrapped, is around an edit, or may be the result of one. Its surroundings differ.
- New arguments are listed in the order that they're first added in the new folder: by file, by the argument's line, and within a line in `ast`'s order, which has the condition of `a if c else b` first.
- Identical statements are paired so that the edited ones among them meet their new forms. In a run of more than some 100 statements that are all repeated or changed, that only holds if the block kept its length, not counting imports. Otherwise an edited one may be taken to have moved.
- Links are left out without a word.
- The word after `--exclude` is its NAME, even if it begins with a dash. A `*` matches a leading dot too.
- Code that was moved into something that's left out reads as removed, and code that was moved out of it as new.
- Files are paired by their paths. If either version can't be read or parsed, both are skipped. A folder that can't be listed ends the run, unless it's left out.
- Neither folder may be inside the other, even if `--exclude` names the inner one.
- If `--exclude` leaves OLD or NEW with no Python file, there's no report, the folder is named, and the exit code is 2. So a slip such as `--exclude '*'` can't pass for a finished edit.
- Something that can't even be looked up, such as a dead mount, keeps the folder above it from being listed, even if it's left out. That ends the run with 2, unless that folder is left out too.
