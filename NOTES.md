# Notes

## Open questions about the spec
None.

## Rules that must always hold
1. I get the same accepted rows, the same errors and the same refusal wherever my file was split or interrupted, even if it has a long row.
2. If my file ends, every row of it is counted exactly once, as accepted or as rejected.
3. If more rows are rejected than I allowed, none of my rows are published.
4. Every accepted row has the right types, and no two share a unique key, however their values are written.
5. A replacement changes only the rejected row that it names, and a committed table never changes.
6. What the server has confirmed is still there after a crash, and a damaged chunk is never used.
7. No other customer can see or change my imports.
8. A file with a long row is never published. That's a row of several lines that's over the limits.
9. EXPORT gives each published row once, and never changes a value.
10. Only my own ALLOW changes my import's allowance, and once it's confirmed, it survives a crash.
11. ALLOW changes no row, error or count, and an upload goes on from where it was.
12. The client never shows part of a row as all of it, or rows of two imports as one.
13. I can resume an upload however slowly my file is read.

## Other rules
- A stray quote spoils its own line, and the following lines are rows of their own. A row with broken quotes is judged line by line too, so its first line is rejected, and a later one that looks valid is accepted.
- A quote means the same wherever it is in a line, even one that's `too_long`. But if an earlier build took part of such a line, the quotes past its limit are only counted, so a stray one there can still get `ERR long_row`.
- A blank line is a row with one empty cell, so it's usually rejected. The line ending after the last row doesn't begin another.
- A rejected row has one reason, which is the first that's found. It holds no keys.
- Cells aren't trimmed, and `""` is the same as an empty cell. A NUL makes a row `not_utf8`, or `bad_encoding` in Windows-1252.
- Keys compare by value, so `007` is `7`, `1.50` is `1.5`, and with `dates=dmy`, `1.2.2027` is `2027-02-01`. Text compares exactly. A key with an empty cell clashes with nothing.
- ERRORS and ROWS list rows as they were sent, without their line endings. A `too_long` row is cut short.
- An import's options say how its dates, numbers and characters are written. They're fixed when it begins, and apply to its header and its replacements too. Nothing is guessed from the file.
- The options are the words with `=` that come straight after the name. The defaults have no names, so `encoding=utf8` gets `ERR malformed option`.
- With `numbers=1.234,5`, a point is only ever a group mark, so `1.5` is `wrong_type`. An `int` has no fraction, even `,0`.
- A page of EXPORT has the same rows as that page of ROWS, so it can be three times the size. A row whose only cell is empty has size 0.
- The client's `fix` converts each character as it's typed, so for Windows-1252 it fails on a letter that's followed by a combining accent.
- Replacements are taken only after END.
- A replacement that fails the checks changes nothing, and the row keeps its first error.
- The allowance is a number of rejected rows. BEGIN gives the first, and each ALLOW replaces it. Until the commit, it may be lower than the number that are rejected so far.
- COMMIT goes by the latest allowance, and ALLOW commits nothing itself. A repeated BEGIN with any other allowance gets `ERR exists`, and never sets it back.
- ALLOW never takes back a commit. After one, it takes any number that covers the rejected rows, and a lower one gets `ERR committed`. The table stays as it is, so only a repeated BEGIN shows the difference.
- To publish is to let the customer read the accepted rows back. Nothing is sent anywhere else.
- A rejected row can't be deleted. If it isn't replaced, it counts against the allowance, and ERRORS still lists it after the commit.
- A wrong header refuses the request that completes it. If part of it was already saved, drop the import and begin again.
- A long row refuses the file, since nothing in it says whether the quote was stray. The import takes the file up to the end of its first long row, with that row's line ending, and stays `receiving`. The row's own lines are counted and listed one by one.
- A chunk that ends with the long row gets its status. One that goes further is saved up to there, and gets `ERR long_row ROW`, as does any later chunk that would add bytes, and an END that fits. ROW is the number of the row's first line, which ERRORS lists as `unclosed_quote` or `too_long`. Mend the file, drop the import and begin again.
- If a long row is the file's last and has no line ending, END gets `ERR long_row ROW` and changes nothing, so ERRORS may not list ROW.
- A long row in place of the header is a wrong header, and a chunk that shows this gets `ERR header`.
- `ERR long_row` has no number if the row passed the limits under a build that gave none. That import keeps what it has counted, even past the row.
- A chunk of over 4,096 lines is saved in parts, so a crash or a refusal can leave just its start saved. STATUS says how much. If its import is dropped meanwhile, it gets `ERR missing`.
- A chunk that ends before what has been received gets the current status, and isn't checked.
- The quota counts a file's bytes, its replacements' bytes, and 64 more for each row. It doesn't count keys, and it never refuses END, ALLOW, COMMIT or DROP.
- Keeping customers apart (rule 7) is about their data. They share connections, memory and disk, so one's load can get the others `ERR busy` or `ERR down`.
- A serial counts the imports that its customer has begun, from 1. One that was begun before there were serials has 0.
- An import stays until it's dropped. Its name and quota are free at once, and its rows are removed in the background. A repeated DROP gets `ERR missing`.
- A request that's held up takes effect when it arrives, even an ALLOW or a DROP that was sent again meanwhile.
- A connection is closed after five idle minutes, a minute's silence within a request, or five minutes on one request.
