# Table import

This is a TCP server that checks a huge spreadsheet export, such as a CSV file, while it's being uploaded. It tests each row's types and unique keys, and reports the bad rows by number. You send replacements for just those rows, and then commit the table, which lets you read its accepted rows back. The commit is refused while more rows are rejected than you allowed, and that number is called the import's *allowance*. An upload goes on from where it stopped after a lost connection, a crash or a power failure.

## Run it
Build the server and start it, from the top of this project. It keeps everything in the folder `data`.

    stet build
    TOKENS=ann:change-me-0123456789 tmp/main --listen 127.0.0.1:9000 --data data

In another terminal, in the same folder, import a small file with the client, which needs Python 3.10 or later. The BEGIN says that the file has commas and a header, that one row may be left out, what the columns are, and that `id` is unique.

    export TOKEN=change-me-0123456789
    client() { python3 client/table_client.py 127.0.0.1:9000 "$@"; }
    printf 'id,name\n1,nut\nx,bolt\n01,pin\n' > /tmp/parts.csv

    client BEGIN parts comma header 1 id:int,name:text id
    client upload parts /tmp/parts.csv
    client errors parts

That lists two bad rows. The header is row 1, and row 4 has the same id as row 2.

    row 3: wrong_type id: 'x,bolt'
    row 4: duplicate id 2: '01,pin'

A COMMIT would now get `ERR over_allowance`. So replace one of them, commit the table and read it back, which prints `1,nut` and `2,bolt`.

    client fix parts 3 2,bolt
    client COMMIT parts
    client rows parts

The next file has German dates and numbers, and a row of totals. ALLOW lets the commit leave that row out, and `export` prints the other in a standard form, as `2026-03-14,1234.50`.

    printf '14.03.2026;1.234,50\nTotal;1.234,50\n' > /tmp/sales.csv
    client BEGIN sales dates=dmy numbers=1.234,5 semicolon no_header 0 day:date,sum:decimal
    client upload sales /tmp/sales.csv
    client ALLOW sales 1
    client COMMIT sales
    client export sales

### Running it for real
TOKENS lists the customers, as `name:token,name:token`. Make each token from 16 random bytes. There's no TLS, so put a proxy that has it in front of any public address.

**The data folder needs backups.** One damaged byte in a stored file can end up getting every customer's uploads `ERR down`, and neither a restart nor dropping the import mends that. To take a backup, stop the server with Ctrl-C or SIGTERM, and wait for it to exit. Then copy the whole folder, as with `cp -a data /backups/data-2027-01-07`, and start the server again. Keep several copies, on another disk, since the server finds damage only when it next reads that part of a file. To restore one, stop the server and put a copy of it in place of the folder, which loses whatever was saved since.

### The client
To resume an upload, run the same `upload` again. `upload` may take any time to read its file, and `errors`, `rows` and `export` to print. If the connection has been closed meanwhile, they open another, and fail if that doesn't work either. Those three each list one import. If it's dropped before they've read it all, they stop with `ERR missing` and exit with 1.

`errors` prints each row whole, between quotes and with Python's escapes: `\\` for a backslash, `\t`, `\r` and `\n`, `\'` if the row has both kinds of quote, and the likes of `\x00` or `\u200b` for a character that can't be printed. Bytes that aren't text show as `�`. `fix` takes its text as it is, so undo the escapes in a row that you copy. Only a `too_long` row is cut, at 200 bytes, and its line ends with ` (cut short)`.

`fix` takes its row as one argument, which Linux limits to under 128 KiB. To replace a larger row, send FIX from a program of your own.

## The protocol
A request is one line of words. CHUNK and FIX are followed by exactly SIZE bytes. A CRC is zlib's CRC-32, in hex.

| Request | What it does |
|-|-|
| `AUTH TOKEN` | Comes first on each connection. Replies `OK`. |
| `BEGIN NAME [OPTION…] DELIMITER HEADER ALLOWANCE COLUMNS [KEY…]` | Begins an import. If it's repeated, it changes nothing, and gets `ERR exists` unless it gives the same layout and the latest allowance. |
| `CHUNK NAME OFFSET SIZE CRC` | Adds bytes to the file. **The CRC is of the file from its start to the end of this chunk,** so it also catches a resume with another file. Bytes that were already received are skipped. |
| `END NAME SIZE CRC` | Ends the file, given its whole size and CRC. |
| `STATUS NAME` | Says where to resume. |
| `SERIAL NAME` | Replies `OK SERIAL`, a number that no later import of that name will have. |
| `ERRORS NAME AFTER [SERIAL]` | Lists rejected rows whose numbers are over AFTER, at any time. |
| `FIX NAME ROW SIZE CRC` | After END, replaces one rejected row. The CRC is of the new row. |
| `ALLOW NAME ALLOWANCE` | Raises or lowers the allowance, at any time, and commits nothing. After the commit, one that's below the number of rejected rows gets `ERR committed`. |
| `COMMIT NAME` | Publishes the accepted rows, if no more are rejected than the latest ALLOWANCE. Otherwise more can be fixed, or allowed. |
| `ROWS NAME AFTER [SERIAL]` | Lists a committed table's rows whose numbers are over AFTER. |
| `EXPORT NAME AFTER [SERIAL]` | Lists the same rows as ROWS, each rewritten in the standard form. |
| `DROP NAME` | Deletes an import, even a committed one. Replies `OK`. |
| `LIST` | Replies `OK COUNT`, and then a name and a status on each line. |

ERRORS, ROWS and EXPORT reply `OK COUNT`, with up to 1,000 rows, or fewer if they or their reasons are long, and a count of 0 when there are no more. Each row is then a line `NUMBER SIZE [REASON]`, SIZE bytes, and a line feed. ERRORS and ROWS give the bytes as they were sent. The other requests reply with a status, whose phase is `receiving`, `correcting` or `committed`:

    OK receiving bytes=1048576 crc=1a2b3c4d accepted=9120 rejected=2

**To list one import only,** send SERIAL first, and give its number in each ERRORS, ROWS or EXPORT. Once that import is dropped they get `ERR missing`, even if another has taken its name, and even on a new connection or after a restart. Without the number, each page is of whichever import has the name then. If you need the import's options, send STATUS after SERIAL and before the first page.

A refusal is `ERR WORD`, and src/refusal.stet explains the words. There are also `ERR long_row ROW` (see Limits), `ERR invalid REASON` for a replacement that fails the checks, and `ERR down` if the disk fails or is full. After `ERR down` or no reply, send the request again, which never counts a row twice. `ERR auth`, `ERR malformed PART` and `ERR busy` close the connection.

A request that was only held up takes effect when it arrives, even if you've sent it again meanwhile. So a held-up DROP can delete a newer table of that name, and a held-up ALLOW can undo a stricter one.

### Describing a file
- NAME is up to 64 letters, digits, `-`, `_` and `.`.
- DELIMITER is `comma`, `semicolon`, `tab` or `pipe`. The file is quoted as in RFC 4180, with LF or CR LF line endings, and is UTF-8 unless an option says otherwise.
- HEADER is `header` or `no_header`. A header has to match the columns' names exactly, and is row 1, as in a spreadsheet.
- ALLOWANCE is how many rejected rows a commit may leave out.
- COLUMNS is like `id:int,Born%20on:date?`, with percent-encoded names. `?` allows an empty cell. The types are `text`, `int` (64 bits), `decimal` (`-12.50`), `date` (`2027-01-31`) and `bool` (`true` or `false`, in any case).
- Each KEY is a column, or several joined by `+`, that has to be unique. The first accepted row keeps a value.

Together with the options, all of these but NAME and ALLOWANCE are the import's *layout*.

A REASON is `wrong_type COLUMN`, `empty COLUMN`, `duplicate KEY ROW`, `key_too_long KEY`, `cell_count FOUND`, `bad_quoting`, `unclosed_quote`, `not_utf8`, `bad_encoding` or `too_long`.

### Options
Options say how a file and its replacements are written. They come in any order, and an unknown one or a second of a kind gets `ERR malformed option`. They're fixed when the import begins, and its status ends with them, in this order:

- **`encoding=windows1252`.** Each byte is one character. A NUL or an unused byte (81, 8D, 8F, 90 or 9D in hex) rejects its row as `bad_encoding`. The header is matched by its characters, and names in requests and reasons are still percent-encoded UTF-8. The client's `errors` shows the right characters, and its `fix` converts your text, or fails without sending it.
- **`dates=dmy` or `dates=mdy`.** A `date` is a day and a month of one or two digits each, in that order, and a year of four. They're separated by `.`, `/` or `-`, the same both times. `2027-01-31` is still taken.
- **`numbers=1,234.5` or `numbers=1.234,5`.** The sample shows the group mark and the decimal mark of `int` and `decimal` columns. Group marks may be left out. If there are any, the whole part is one to three digits that don't begin with 0, and then marked groups of exactly three. A fraction has none.

### The standard form
EXPORT gives any committed table's rows in UTF-8, with commas between cells. A date is written like `2027-01-31`. A number loses its group marks and has a point for its decimal mark, but keeps its sign and digits. Every other cell keeps its characters. A cell is quoted just when it holds a comma, a quote, a CR or an LF.

### Limits
Nothing is guessed from the file, even from a byte order mark, which is skipped. `03/04/2027`, `1.500` and accents are read as you declared them, right or wrong.

A chunk may have 1 MiB, a row 256 KiB and 10,000 lines, a key's value 1,024 bytes, and a request's line 64 KiB. A layout may have 2,000 columns and 8 keys. Each customer may keep 1,000 imports (`--max-imports`) and 100 GB (`--max-bytes`). Rows are kept on disk: a 650 MB file of ten million rows with one key took about 80 seconds and 200 MB of memory.

The quota doesn't count keys. With eight of them, in either encoding and however long, an import can take ten times its file's size on disk, or 2 KB for each row if that's more. A dropped import's rows take disk outside the quota, until they're removed in the background. The data folder also has a journal of up to about 100 MB, and holds up to 350 MB in reserve. A key's value is stored as its SHA-256 if it's over 256 bytes, or over 64 in a layout's third key and later ones.

A row's limit counts its bytes as they were sent, and a key's counts its value in UTF-8. An exported row may be over the limit on rows, at up to three times its size.

A row that's over its limit is rejected as `too_long` if it's one line. If it's several, it's a *long row*, and the file is refused. The import takes the file up to the end of that row and no further, wherever the chunks end. A chunk that goes further, or an END that fits, gets `ERR long_row ROW`, where ROW is the number of the row's first line, as ERRORS numbers rows. Mend the file there, drop the import and begin again.

A stray quote that a later one closes, within the limits, makes all the lines between them one row, which may be accepted.

Layouts are kept in memory, and take up to 240 KB each. A page of the largest rows takes about 25 MB to read, and a chunk with eight keys of over 256 bytes about 50 MB to save, in either encoding. Shorter rows come more at a time, so with eight keys they can take 120 MB. The store's caches add to that as the data grows, and `STET_MEMORY=256M` is enough for one such upload. If many of those at once use up the memory, some connections are reset, and their requests can be sent again.

## What's proved
`stet prove --thorough` checks what follows for every input. The numbers are those of the rules in NOTES.md, and the files that are named are in src/.

- **Cuts (1).** Two uploads of one file with one layout end with the same accepted rows and errors, wherever they were split. After each chunk, the import holds just what a plain model without chunks gives for the file so far (file_spec.stet).
- **Long rows (1, 8).** Once the server finds a long row, it takes nothing past that row's end, and the file can't be ended or committed. Where it stops, and the number in `ERR long_row`, depend on the file alone. Finding long rows isn't proved (see below), and that the number is that of the row's first line is only tested.
- **Long lines.** Whether a line leaves a quoted cell open, closes one or has broken quotes is worked out from all of it, however long it is (splitter_spec.stet).
- **Counting (2).** After END, each of the file's rows but a header is stored once under its number, with the text that was read. If no row is too long, nothing of the file is lost or repeated: the header and the rows, with their line endings, are the whole file after any byte order mark. After every change, each row is accepted or rejected, never both, and the two counts match what's stored.
- **Allowance (3).** A commit succeeds exactly when the file has ended and the rejected rows are within the latest allowance. No committed table is ever over its allowance, and ROWS is refused for any import that isn't committed.
- **Changing the allowance (10, 11).** No request but its owner's ALLOW changes an import's allowance. ALLOW sets it to the number that was given, and changes nothing else that's stored. It's refused only if the import is missing, or is committed with more rejected rows than that.
- **Listing (12).** ROWS gives a committed table's accepted rows, and ERRORS gives any import's rejected rows, as they're stored. A client that reads on until a page is empty gets each row once and in order, if the import isn't changed or replaced meanwhile. No two imports of one name ever have the same serial, so a page that's asked for by serial is of that import or is refused. That the client asks in that way is only tested (page_spec.stet).
- **Exporting (9).** Rewriting a page of ROWS in the standard form keeps its rows, their order and their numbers. Every accepted row can be rewritten, and reads back with the values that the server read from your file. A number keeps its sign and digits. That the server reads the right day and month, and puts the decimal point in the right place, is only tested (page_spec.stet, layout_spec.stet, options_spec.stet).
- **Good rows (4).** Each accepted row has a cell of the right type for each column, and no two have equal values for a unique key. A key with an empty cell doesn't count, so any number of rows may have one. A row is accepted exactly when it fits its layout and none of its keys is taken, and one that's called a duplicate does clash with the row that's named, unless both values are so long that they're stored as their SHA-256 (see Limits), and that's the same. Nobody has ever found such a pair (state_spec.stet, layout_spec.stet, key_form.stet).
- **Finality (5).** Until an import is dropped, no change alters an accepted row, and a rejected row can only become an accepted one, between END and COMMIT. A replacement changes only the row that it names, which then has the text that was sent. Nothing of a committed import changes but its allowance.
- **Chunks (6).** The bytes that are taken from a chunk come next in the file, and passed its CRC. A replacement passed its own.
- **Customers (7).** A request can change only the imports of the customer who signed in on that connection. That customer's replies and refusals, including LIST, SERIAL and `ERR quota`, are the same whatever other customers have stored (privacy.stet).
- **Good requests are taken.** A chunk or an END that fits what was received is refused only if the server finds a wrong header or a long row. A valid replacement for a rejected row is taken between END and COMMIT. A quota can still refuse a chunk or a replacement, and counts only that customer's imports.

### Where the proofs stop
- **A row is whatever the server takes for one.** That those are the rows you meant, and that a long row really is one, is only tested. With broken quotes they may not be. Lines from inside a cell can be published as rows, even from a cell that's over the limits, and two stray quotes can join several rows into one.
- **The formats are proved only to match their descriptions.** Those say where a row ends, how cells are read and written, how each type is spelled and what each option means. They follow the code closely and share its limits and tables, so a mistake could be in both (splitter_spec.stet, cells_spec.stet, values.stet, options_spec.stet, encoding.stet).
- **Any request can still fail** with `ERR down`, `ERR busy` or a reset connection, for want of disk, memory or connections. Customers share those, so one's load can slow or fail another's requests. The proofs also say nothing of a request that panics.
- **The store library is trusted,** for how its tables work and to discard a failed change whole. That what was confirmed survives a crash (6, 10) is only tested.
- **Nothing checks a data folder.** The rules about stored data are proved of a new server and of each change that it makes. They may not hold of data that something else wrote.
- **Reading requests and writing replies are only tested.** The proofs begin at a parsed request, and end at a status or a page of rows. Only the one about customers covers a reply's bytes. It works on a copy of talk.stet's choice of what to call for each request, so keep the two in step.

## What's only tested
`stet test --thorough --scripts` runs the tests, which check these things on examples and on drawn inputs.

- That the descriptions of rows, cells and types are the right ones: RFC 4180's quoting against the csv library, that a well-formed file of any size is either cut into just its rows or stopped at its first long row with that row's number, which decimals are equal, and rows at their limits. Whole imports are compared with a second model, on drawn files with headers and byte order marks.
- That the descriptions of the options are the right ones: which day a date names, where a number's marks may go, and which character each byte is. Drawn values have to give the same duplicates and the same export however they're written.
- That confirmed requests survive crashes and disk faults, and that clients can race safely. An upload is resumed after a power failure at every byte of a small file.
- That each request is parsed, passed to the right function, and has its reply written correctly, and that a long chunk is read to its end, all into one import, or else gets the refusal. The whole server is also run with and without a second customer, and has to tell the first the same.
- Which tokens are valid, the timeouts, when a quota is checked, and the removal of dropped rows.

The tests in src/scenes/ run the whole server on a simulated network, disk and clock, and the scripts in test/ run the built one. test/real_server.py runs it with a large file, kills, 50 clients, long rows and the largest requests. test/spreadsheets.py runs the client's commands on it, with 100,000 rows in each style and the largest exports, and compares those with what Python writes. test/lost_connection.py cuts the client off at every byte of a page. test/listings.py reads back what `errors` prints, and replaces an import before each request of a listing (12). test/slow_sources.py closes an upload's connection while it waits for its file (13), and slow/idle_timeout.py, which the gate doesn't run, waits for the server to do that. test/long_keys.py measures the memory and disk that eight keys take.

## Data from earlier builds
This build opens the data of any earlier one. **Take a backup before you upgrade.** If the earlier build stored long keys whole, the first start rewrites every key, and that build can't open the data afterwards. The rewriting takes four to ten seconds for each million keys, and may need as much disk again.

An import that an earlier build began can differ from a new one in these ways:

- If it was begun before there were options, it has none. If it was begun before there were serials, its serial is 0.
- If a row passed the limits under a build that didn't number long rows, `ERR long_row` has no number. The import keeps what it has counted, even past that row.
- If an earlier build took part of a line that's too long, the quotes past that line's limit are only counted. So a stray one there can still get `ERR long_row`.

The proofs start from a new server, so their rules may not hold of such data, as when an earlier build went past a row's limits. The tests cover the missing options, the missing number and the counted quotes. Of the upgrade that rewrites keys, they cover only the conversion of each key.
