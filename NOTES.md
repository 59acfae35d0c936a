# Notes

## Rules that must always hold
1. Applying a learned pattern to each of its supporting edits gives exactly the syntax that the person wrote.
2. No pattern is learned from fewer than two edits, in different places.
3. A replacement never uses a blank that its match doesn't fill.
4. A place that was already changed is never suggested, and is never a likely omission for a new argument.
5. A suggestion is the pattern applied to the code that is really there, and it changes that code.
6. I'm never told that all is well when a file couldn't be read or parsed, or when there was nothing to compare.
7. My files are only read. They're never changed or run.
8. If one pattern reproduces all my edits to a function's calls, I'm shown one change, and every edit supports it.
9. Making that same edit in one more place never hides another forgotten place.
10. A place that still fits a learned change, and isn't finished, is listed, whether or not I touched it.
11. Every call of the function that lacks a new argument is listed under it, with no suggested value, and no call that has it is.
12. Wrapping or unwrapping a call never teaches that its function was renamed, whatever else I did to its arguments.
13. `--exclude` leaves out nothing but what I named. What it leaves out is never read, and nothing in the report comes from it.
14. Reshaping the code around an edited call, within the rules for reshaped code below, never loses that edit.
15. Functions, or calls of different functions, that only traded places teach no renaming and hide no forgotten place.
16. A change never drops or overwrites a named argument that its edits left as it was.

## Other rules

### Patterns and surroundings
- A match has to spell out a name or a literal. `self` and `cls` don't count, and nor do `None`, `True`, `False`, `''`, `...` and single digits, except in a comparison.
- A pattern reaches at most twelve levels of syntax out from what changed, and each term of a sum is a level. It drops a run of arguments only if every example dropped some there, or if it removes the whole statement.
- The order of named arguments matters to a pattern, so adding `on=day` first in one call and last in another is a new argument. One that takes any of a named argument which an edit kept into a blank, and then spells it out anew, isn't a pattern for that edit, even under rule 8.
- Edits that do the same thing to the same argument of one function are one change, in any order and whichever arguments look alike. So are those in other named surroundings, such as `rates[<here>]` or `total = <here>`. An edit's surroundings are the nearest that name something, and the nearest call.
- If all those arguments look alike, the change is narrow, such as `$1.net` to `Decimal($1.net)` within `convert(<here>, $1)`, and an edit that does something different doesn't widen it. Otherwise a narrow change is listed only if it explains an edit that no wide one does.
- Calls of different functions share a pattern only if they have none of their own, or if one pattern does the same thing inside an argument of all of them, as `fx.$1($2)` may. `show(f(a, day))` is an edit to f, so the same edit to g doesn't join it just because both results go to show. The same goes for removing `float(…)` and `int(…)` from an argument.
- Shared surroundings are kept only if they name something, such as `tax(<here>)` or `if live:`. A bare `return <here>` is taken to be chance, and so is the function or class that the examples are in. Code of more than some 1,000 nodes isn't used as surroundings.

### Suggestions and near misses
- A place is the code that a pattern matches, so a call beside or inside an edited one can still be suggested. The name in an edited call counts as changed, and so does a call around an edited one. So in `convert(convert(a, b), c)`, editing the inner call makes the outer one a near miss: rules 4 and 9 clash there, and rule 4 wins. If both are edited, they support no change, and nor does any call whose argument was also edited in some other way.
- Code that fits a change's pattern and surroundings, and that the change would alter, is a near miss if it isn't finished or listed already. That covers all code that counts as changed, and any place that another rule keeps from being suggested. If the change is about one function's calls, an untouched call in neither the old form nor the new is one too. A near miss doesn't affect the exit code.
- Finished work is the result of one of the change's supporting edits, or, if the change adds code that it spells out, a place that already reads as the replacement does. A swap has no such form, so a new call whose arguments are in the new order is a near miss.
- A change that wraps code isn't suggested inside a larger expression that was just given that wrapper, or more or less of it, so `amount` in a new `Decimal(amount * qty)` is a near miss. Unless it's about a function's calls, nor is it suggested inside any new wrapper on the argument where its own edits were made. Inside an edit that the change itself would make, it still is.
- If a wide change and any other would add the same code to one argument, or only remove the same code, it's listed once, under the wide one. A supporting edit of the wide one counts as listed if the two share some edits. But if they only insert code, as in adding an argument, a narrow change and a wide one both suggest it.
- Code that only reads as a neighbor in its list or block did is a near miss, under every change and new argument, if a change was made or a new argument was added just where that neighbor stood. 2024 is one when `[2023, 2024]` becomes `[2024, 2025]`.
- A replacement is a near miss if it wouldn't compile in its statement, given whether that's in a function and in a loop. Nothing else around it is considered, and `await f(a)` is suggested even in a function that isn't `async`. In a statement of more than some 1,000 nodes, only the code near it is checked.
- If a blank would drop or alter a named argument that the change's edits only ever kept, that place is a near miss, for being called in another way.
- So it is if a blank for one piece of code, even in the surroundings, takes a starred argument, unless that and the unnamed ones after it stay as they are and are still that call's last. If the function is renamed too, the call is the outermost one with a new name, or one that has all of several unnamed arguments. The same holds for the items of a list, a tuple or a set: several of one kind are told apart by their order, and one that becomes another kind or a call counts as renamed. My own edits to starred code support their change like any others.

### Whole statements, imports and definitions
- Splits, joins and replacements of statements that stand side by side each count as an edit. An insertion or a removal that touches some other edit counts only as part of that one. Edits that always come with putting their statement in a block, or taking it out, are part of that change.
- An insertion isn't suggested where I inserted some other statement that isn't an import or a definition. A removal is suggested even if it leaves a block that needs a `pass`.
- Adding or removing a whole import, function, class or file teaches nothing, though editing one can. Nor does removing a block, if one of its statements turns up somewhere else.
- An old import and a new one between the same unchanged statements are one edited import. Among several, those go together that share words, then those whose names are used equally often, and then those of one kind, in order. If that leaves more on one side than the other, they were removed and added.
- A function or a class is compared with the one of its name in the same block, wherever that stands. One that's replaced by another that shares no name with it, apart from `self` or `cls`, was removed and added. Literals aren't names.

### Wrapped calls
- A call was wrapped if a larger expression now stands in its place, and holds a call of the same function, spelled alike, with any arguments. So `other.convert(convert(b))` wraps `convert(a)`, and `q.filter(live).filter(a)` wraps `q.filter(a)`. It wasn't if the larger expression is itself such a call, or if the old call had one in its arguments, so `f(f(a), b)` to `round(f(f(a), c))` reads as a renaming. Unwrapped is the reverse.
- That holds as its statement becomes another kind, as from `x = f(a)` to `return round(f(b))`. But `yield` and `+=` wrap nothing, and nor does a term that's added to a whole sum, as from `f(a) + x` to `f(b) + x + y`.
- A call or other code that was only wrapped, or pulled out into a variable, counts as changed, since that may be my own way to make the change. What's inside it is still searched, and so is an argument that a change's own edit wrapped, by that change.
- If its arguments were edited too, it supports a change only as a whole. Otherwise it's one difference with no pattern. Its arguments are searched as reshaped code is, but nothing is learned from them, not even a new argument of a call inside them.

### Reshaped code
- An edited call supports a change or a new argument though the code around it changed shape, as by annotating a variable, joining or splitting statements, naming an argument, adding to a condition or turning an `if` into an `elif`, which doesn't count as putting it in a block. The reshaping counts as the differences that it would be alone.
- Two calls are the same if they're spelled alike, and are that function's only edited ones, before and after, in the smallest piece of changed code: an expression, a statement, and then a run of changed statements. Further apart in one function, or in a run that has several, each has to be the only one in its statement, and one has to have two thirds of the other's names and literals. A call wasn't edited if it reads as an old one did, or differs only by a variable that came or went, as `pay(due)` does from `pay(convert(a))`.
- If two edits were also reshaped in the same way, the edit of the call is one change, and the whole with its reshaping is another. So after annotating both, a forgotten call is found in any statement, and one in an assignment is listed under both.
- An expression that reads as one in reshaped code of its function did is searched, even if it was typed again. If it's now inside more or fewer expressions, only what's inside it is. A lone name or literal isn't followed like that.

### Moved code
- A statement that reads exactly as one that left somewhere else has moved, even if it was typed, edited or just indented. What's inside it is searched, but it counts as changed itself, unless it stayed in its block or traded places. Each addition accounts for one removal, but if it was added at least twice more often than it was removed, every addition is an insertion.
- A statement that was moved and edited is followed if it keeps two thirds of its names and literals. If it leaves its function, at least two of those can't be `None`, a digit or the like, and it has to keep them all, or keep one that at most 16 removed statements have. A heading is followed apart from its block. Otherwise it's a removal and an addition, unless a call in it is followed as in reshaped code.
- Code is taken for an edit of similar code that stood in its place, unless they call different functions and each turns up elsewhere, as it was or edited. One's turning up will do if it has a call, and the two don't look like a renaming or a wrapping. A call, a statement or a definition that reads as it did may turn up anywhere, and other code within its function, if at least as many copies came as went. What traded places like that is searched.
- Statements of one block that traded places or were sorted have moved whatever they call, unless two that stand in one place have just the same names and literals, as `rate(a, b)` and `rate(b, a)` do. In any other case, two calls of the same function that trade places are taken for edits of each other.
- Moving a statement or a definition is no difference. But a statement with a block is a removal and an addition if it moves and more than its calls' arguments change. An expression that traded places is a difference at each place, or two for a named argument, and supports a change only as part of code that holds both, as a swap of arguments does.
- Identical statements are paired so that the edited ones among them meet their new forms. In a run of more than some 100 that are all repeated or changed, that only holds if the block kept its length, not counting imports. Otherwise an edited one may be taken to have moved.

### New arguments
- An edit adds a named argument if the call gains that name, in any position and whatever else was edited in its arguments. Each name counts separately. One whose value is just that of an argument that's gone was only named or renamed, so `f(a, b)` to `f(a, to=b.upper())` does add `to=`. An edit adds an unnamed one if the call gains just one, and all its other arguments stay as they were. That's known by its position, taking the last if several fit, as in `convert is now given argument 3`.
- The function has to keep its last name, and its spelling is the one after the edit. An old call counts at most once. A wrapped or unwrapped one counts unless the larger expression holds several calls of the function. It's shown alone, the wrapper is no part of its surroundings, and the edit is still one difference with no pattern.
- Two or more edits that add the same argument to one function make a new argument, unless one change has all those edits, or their values all have the same syntax and some change has one of them. A change whose edits do nothing but add new arguments isn't shown or counted, and any other stays, even if it lists the same call. The adding isn't a difference with no pattern, but dropping a named argument that stood in its place is one.
- A call has a named argument if it has that name. It has an unnamed one if it's a supporting call, or has more unnamed arguments than any of those had before, not counting its own starred ones, which may be empty. Elsewhere a starred argument counts as one.
- A call that lacks a new argument is a near miss for the first of these that applies, and otherwise a likely omission. It's called in another way: the edits all spell the function alike and it doesn't, or it has `**`, or for a named argument it has more unnamed ones than any supporting call had before, or for an unnamed one it has a `*` or a name that no supporting call had. It's new or was edited, which includes a call that was wrapped, is around an edit, or may be the result of one. Its surroundings differ.

### The report
- Changes are listed with the fewest omissions per supporting edit first, and finished ones last. New arguments follow, in the order that they're first added in the new folder: by file, by the argument's line, and then in `ast`'s order, which has the condition of `a if c else b` first. Either has a caution if it has more omissions than edits.
- Code is shown as `ast` prints it, without comments and with its own quotes. Surroundings are headed `somewhere within` if the edits are in different parts of them, such as two branches of an `if`.

### Files
- Files are paired by their paths. If either version can't be read or parsed, both are skipped. Links are left out without a word. A folder that can't be listed ends the run, unless it's excluded.
- Neither folder may be inside the other, even if `--exclude` names the inner one. If either has no Python file to read, even because of `--exclude`, it's named, there's no report, and the exit code is 2.
- The word after `--exclude` is its NAME, even if it begins with a dash. Case matters, and only `*` is special: it matches any run of characters, even none or a leading dot. The names of OLD and NEW, and of the folders above them, aren't compared. A NAME that matches nothing is no error, and one that's empty or has a `/` is refused with exit code 2.
- Code that was moved out of something that's excluded reads as new.
