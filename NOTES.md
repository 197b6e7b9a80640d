# Notes

## Open questions about the spec
- **May a row be replaced while the file is still arriving?** Not here. A replacement could take a unique key before or after a later row does, so the result would depend on where the upload was interrupted. Errors can be read at any time, and replacements are taken once the file has ended.
- **Where does a row with a stray opening quote end?** Read strictly, it would swallow the rows after it, and they'd all count as one error. Here it ends with its first line, and the following lines are rows of their own. The cost is that when a real multi-line row has broken quotes, each of its lines is judged as a row, and one that looks valid is accepted. Its first line is always rejected, so an allowance of 0 makes someone look.
- **What should happen to a row of several lines that's over the limits?** Here the file is refused, with `ERR long_row`. Until the row's quote closes it can't be told from a stray one, and by then its lines have been judged as rows. To reject just that row, the server would have to hold back everything after a stray quote, perhaps until END.
- **What is the error allowance?** A number of rejected rows, not a share, fixed when the import begins.
- **May one customer's load affect another?** Here it may. Rule 7 is taken to be about data: no reply shows or depends on another customer's imports, but a full disk or too many connections gets everyone `ERR down` or `ERR busy`. With 256 MB, one customer's 32 idle connections shut out the rest, and 800 or so of the largest layouts stop everyone's writes. The alternative is a share of the connections and the memory for each customer.
- **Should the quota count unique keys?** It doesn't, though their values are stored a second time. With eight keys that each cover the whole row, a 45 MB file took 464 MB of disk. Counting them would leave less room for imports that fit today.
- **What is publishing?** A committed table's accepted rows can be read back by the customer who sent them. Nothing is sent anywhere else.

## Rules that must always hold
1. I get the same accepted rows and the same errors wherever my file was split or interrupted.
2. Every row of my file is counted exactly once, as accepted or as rejected.
3. If more rows are rejected than I allowed, none of my rows are published.
4. Every accepted row has the right types, and no two share a unique key.
5. A replacement changes only the rejected row that it names, and a committed table never changes.
6. What the server has confirmed is still there after a crash, and a damaged chunk is never used.
7. No other customer can see or change my imports.

## Other rules
- A blank line is a row with one empty cell, so it's usually rejected. The line ending after the last row doesn't begin another.
- A rejected row has one reason, which is the first that's found. It holds no keys.
- Cells aren't trimmed, and `""` is the same as an empty cell. A NUL makes a row `not_utf8`.
- Keys compare by value, so `007` is `7` and `1.50` is `1.5`. Text compares exactly. A key with an empty cell clashes with nothing.
- Rows are listed as they were sent, without their line endings. A `too_long` row is cut short.
- A replacement that fails the checks changes nothing, and the row keeps its first error.
- A rejected row can't be deleted. If it isn't replaced, it counts against the allowance, and ERRORS still lists it after the commit.
- A wrong header refuses the request that completes it. If part of it was already saved, drop the import and begin again.
- `ERR long_row` refuses END, and any more of the file, once the row's last line has been read. ERRORS lists its first line as `unclosed_quote` or `too_long`, unless it's the file's last row. Mend the file, drop the import and begin again.
- A chunk of over 4,096 lines is saved in parts, so a crash or a refusal can leave just its start saved. STATUS says how much. If its import is dropped meanwhile, it gets `ERR missing`.
- A chunk that ends before what has been received gets the current status, and isn't checked.
- The quota counts a file's bytes, its replacements' bytes, and 64 more for each row. It never refuses END, COMMIT or DROP.
- An import stays until it's dropped. Its name and quota are free at once, and its rows are removed in the background. A repeated DROP gets `ERR missing`.
- A connection is closed after five idle minutes, a minute's silence within a request, or five minutes on one request.
