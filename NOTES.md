# Notes

## Open questions about the spec
None.

## Rules that must always hold
1. I get the same accepted rows, the same errors and the same refusal wherever my file was split or interrupted, even if it has a long row.
2. If my file ends, every row of it is counted exactly once, as accepted or as rejected.
3. If more rows are rejected than I allowed, none of my rows are published.
4. Every accepted row has the right types, and no two share a unique key, however their values are written.
5. A replacement changes only the rejected row that it names, and a committed table never changes.
6. What the server has confirmed is still there after a crash, and a damaged chunk is never used.
7. No other customer can see or change my imports.
8. A file with a long row is never published. That's a row of several lines that's over the limits.
9. EXPORT gives each published row once, and never changes a value.
10. Only my own ALLOW changes my import's allowance, and once it's confirmed, it survives a crash.
11. ALLOW changes no row, error or count, and an upload goes on from where it was.
12. The client never shows part of a row as all of it, or rows of two imports as one.
13. I can resume an upload however slowly my file is read.

## Other rules
- A stray quote spoils its own line, and the following lines are rows of their own. A row with broken quotes is judged line by line too, so its first line is rejected, and a later one that looks valid is accepted.
- A blank line is a row with one empty cell, so it's usually rejected. The line ending after the last row doesn't begin another.
- Cells aren't trimmed, and `""` is the same as an empty cell. In UTF-8, a NUL makes a row `not_utf8`. An `int` has no fraction, even one of zeros.
- Keys compare by value, so `007` is `7`, `1.50` is `1.5`, and with `dates=dmy`, `1.2.2027` is `2027-02-01`. Text compares exactly.
- A rejected row has one reason, which is the first that's found, and it holds no keys. It can't be deleted, and a replacement that fails the checks changes nothing. Until it's replaced, it counts against the allowance and ERRORS lists it, even after the commit.
- A wrong header refuses the request that completes it with `ERR header`, as does a chunk that shows a long row in its place. If part of it was already saved, drop the import and begin again.
- An import stays `receiving` at the end of its first long row, with that row's line ending. A chunk that goes further is saved up to there. The row's lines are counted and listed one by one, the first as `unclosed_quote` or `too_long`. But if it's the file's last row and has no line ending, the END that finds it changes nothing, so ERRORS may not list it.
- A chunk of over 4,096 lines is saved in parts, so a crash or a refusal can leave just its start saved. STATUS says how much. If its import is dropped meanwhile, it gets `ERR missing`.
- A chunk that ends before what has been received gets the current status, and isn't checked.
- The options are the words with `=` that come straight after the name. The defaults have no names, so `encoding=utf8` gets `ERR malformed option`.
- To publish is to let the customer read the accepted rows back. Nothing is sent anywhere else.
- Rows are listed without their line endings, and ERRORS cuts a `too_long` one short. A page of EXPORT has the same rows as that page of ROWS, and one whose only cell is empty has size 0.
- The client's `fix` converts each character as it's typed, so for Windows-1252 it fails on a letter that's followed by a combining accent.
- The quota counts a file's bytes, its replacements' bytes, and 64 more for each row. It never refuses END, ALLOW, COMMIT or DROP.
- A serial counts the imports that its customer has begun, from 1.
- An import stays until it's dropped. Its name and quota are free at once, and its rows are removed in the background. A repeated DROP gets `ERR missing`.
- A connection is closed after five idle minutes, a minute's silence within a request, or five minutes on one request.
