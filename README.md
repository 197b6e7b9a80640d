# Table import

A TCP server that validates a huge delimited file as its chunks arrive. It reports bad rows by number, takes replacements for just those rows, and commits the table if few enough errors remain. An upload goes on from where it stopped after a lost connection, a crash or a power failure.

## Run it

    stet build
    TOKENS=ann:change-me-0123456789 tmp/main --listen 127.0.0.1:9000 --data data

TOKENS lists the customers, as `name:token,name:token`. Make each token from 16 random bytes. There's no TLS, so put a proxy that has it in front of any public address.

In another terminal, with the client in client/ (Python 3.10 or later):

    export TOKEN=change-me-0123456789
    client() { python3 client/table_client.py 127.0.0.1:9000 "$@"; }
    printf 'id,name\n1,nut\nx,bolt\n01,pin\n' > /tmp/parts.csv

    client BEGIN parts comma header 1 id:int,name:text id
    client upload parts /tmp/parts.csv   # run it again to resume
    client errors parts                  # row 3: wrong_type id, and row 4: duplicate id 2
    client COMMIT parts                  # ERR over_allowance
    client fix parts 3 2,bolt
    client COMMIT parts                  # OK committed … accepted=2 rejected=1
    client rows parts                    # 1,nut and 2,bolt

## The protocol
A request is one line of words. CHUNK and FIX are followed by exactly SIZE bytes. A CRC is zlib's CRC-32, in hex.

| Request | What it does |
|-|-|
| `AUTH TOKEN` | Comes first on each connection. Replies `OK`. |
| `BEGIN NAME DELIMITER HEADER ALLOWANCE COLUMNS [KEY…]` | Begins an import. |
| `CHUNK NAME OFFSET SIZE CRC` | Adds bytes to the file. **The CRC is of the file from its start to the end of this chunk,** so it also catches a resume with another file. Bytes that were already received are skipped. |
| `END NAME SIZE CRC` | Ends the file, given its whole size and CRC. |
| `STATUS NAME` | Says where to resume. |
| `ERRORS NAME AFTER` | Lists rejected rows whose numbers are over AFTER, at any time. |
| `FIX NAME ROW SIZE CRC` | After END, replaces one rejected row. The CRC is of the new row. |
| `COMMIT NAME` | Publishes the accepted rows, if no more than ALLOWANCE are rejected. Otherwise more can be fixed. |
| `ROWS NAME AFTER` | Lists a committed table's rows whose numbers are over AFTER. |
| `DROP NAME` | Deletes an import, even a committed one. Replies `OK`. |
| `LIST` | Replies `OK COUNT`, and then a name and a status on each line. |

ERRORS and ROWS reply `OK COUNT`, with a count of 0 when there are no more. Each row is then a line `NUMBER SIZE [REASON]`, SIZE bytes as they were sent, and a line feed. The other requests reply with a status, whose phase is `receiving`, `correcting` or `committed`:

    OK receiving bytes=1048576 crc=1a2b3c4d accepted=9120 rejected=2

A refusal is `ERR WORD`, and src/refusal.stet explains the words. There are also `ERR invalid REASON` for a replacement that fails the checks, and `ERR down` if the disk fails or is full. After `ERR down` or no reply, send the request again, which is always safe. `ERR auth`, `ERR malformed PART` and `ERR busy` close the connection.

### Describing a file
- NAME is up to 64 letters, digits, `-`, `_` and `.`.
- DELIMITER is `comma`, `semicolon`, `tab` or `pipe`. The file is UTF-8, quoted as in RFC 4180, with LF or CR LF line endings.
- HEADER is `header` or `no_header`. A header has to match the columns' names exactly, and is row 1, as in a spreadsheet.
- COLUMNS is like `id:int,Born%20on:date?`, with percent-encoded names. `?` allows an empty cell. The types are `text`, `int` (64 bits), `decimal` (`-12.50`), `date` (`2027-01-31`) and `bool` (`true` or `false`, in any case).
- Each KEY is a column, or several joined by `+`, that has to be unique. The first accepted row keeps a value.

A REASON is `wrong_type COLUMN`, `empty COLUMN`, `duplicate KEY ROW`, `key_too_long KEY`, `cell_count FOUND`, `bad_quoting`, `unclosed_quote`, `not_utf8` or `too_long`.

### Limits
A chunk may have 1 MiB, a row 256 KiB and 10,000 lines, a key's value 1,024 bytes, and a request's line 64 KiB. A layout may have 2,000 columns and 8 keys. Each customer may keep 1,000 imports (`--max-imports`) and 100 GB (`--max-bytes`). Rows are kept on disk: a 650 MB file of ten million rows with one key took about 80 seconds and 200 MB of memory.

## What's proved
These take the store library's word for how its tables work.
- **Cuts.** Splitting bytes into rows gives the same rows, and the same half-read row, wherever the bytes are cut. Put end to end, the rows are exactly the file without its byte order mark, unless one is too long.
- **Counting.** After every change, each row that was read is stored as accepted or as rejected, never both, and the two counts match what's stored.
- **Allowance.** A commit succeeds exactly when the file has ended and the rejected rows are within the allowance. The function behind ROWS gives nothing for any other import.
- **Finality.** A committed table doesn't change until it's dropped. A replacement changes no row but the one that it names, and only if that was rejected.
- **Chunks.** The bytes that are taken from a chunk come next in the file, and passed its CRC.
- **Keys.** A row is accepted exactly when it passes its layout's check and none of its key values is taken, and it then takes them all.

## What's only tested
- The layout's check itself: reading cells, their types, and which key values are equal. Also where a row ends.
- That a whole import gives the same accepted rows and errors wherever it was cut. It's compared with a model, and resumed after a power failure at every byte of a small file.
- That confirmed requests survive crashes and disk faults, and that clients can race safely.
- The protocol, paging, sign-in, quotas, the removal of dropped rows, and keeping customers apart.

test/real_server.py runs the built server with a large file, kills, 50 clients and the largest requests.
