# Notes

## Open questions
- **Is newly written code searched?** The spec says to search "the untouched code", so it isn't, even if it makes a call in the old way.

## Rules that must always hold
1. Applying a learned pattern to each of its supporting edits gives exactly the syntax that the person wrote.
2. No pattern is learned from fewer than two edits.
3. A replacement never uses a blank that its match doesn't fill.
4. A place that was already changed is never suggested.
5. A suggestion is the pattern applied to the code that is really there, and it changes that code.
6. I'm never told that all is well when a file couldn't be read or parsed.
7. My files are only read. They're never changed or run.
