# Reviews

## 2027-01-07, of 8a5a2b7

### Bugs
Both need unusual input. I saw no lost data, no panic, and nothing of one customer's shown to another.

**1. One over-long line with a stray quote can get the whole file refused as a long row.**

    python3 -c "print('1,' + 'x' * 300000 + ' 5\" nail\n2,ok\n3,pipe 12\"\n4,ok')" > a.csv
    client BEGIN a comma no_header 9 id:int,note:text
    client upload a a.csv

- *The right answer* is `OK correcting … accepted=2 rejected=2`, with row 1 `too_long` and row 3 `bad_quoting`. No cell begins with a quote, so no row has several lines. README.md says that a row over its limit "is rejected as `too_long` if it's one line", and NOTES.md that "a stray quote spoils its own line". The program does give that answer if `5" nail` comes before the x's.
- *What it did:* `ERR long_row 1`. The import stays at `receiving bytes=300027 accepted=1 rejected=2`, row 4 is never read, and FIX and COMMIT get `ERR not_ended`, so the whole file has to be sent again. It's the same with 262,200 x's, but not with 262,000. A quoted cell does it too: `1,"xxx… 5" nail"`, followed later by a good row whose quoted cell begins with a line break.

**2. In Windows-1252, long keys take several times the memory and disk that README.md gives, and a small server never takes the chunk.**

`BEGIN t encoding=windows1252 comma no_header 0 a:text a a a a a a a a`, and then lines of 340 bytes drawn from 80, 85, 93 and 94 in hex, in chunks of 1 MiB. That's within every limit.

- *The right answer,* by README.md's Limits, is "about 50 MB" to save a chunk with eight long keys, and "ten times its file's size on disk". A reset needs "many of those at once", and the request can then be sent again.
- *What it did:* one chunk took the process from 7 MB to 193 MB. With `STET_MEMORY=256M` and a single client, the connection was reset on each of three tries. A file of 10 MB (30,000 lines) left a data folder of 753 MB, even after a restart and some idle minutes, and counted as 12 MB of the quota. In UTF-8, with keys of 1,000 bytes, the figures were 81 MB and 284 MB, and 256M was enough. (A data folder with little in it can take 100 MB.)

### For the owner to decide
README.md or NOTES.md names each of these gaps. I tried them, and they could hurt a user.

1. **Should a line from inside a broken cell be published as a row?** With `id:int,note:text` and the key `id`, send the lines `1,"Parts:`, `7,bolt`, `the 5" ones"` and `7,nut`. The fragment `7,bolt` is accepted, and the real row `7,nut` is rejected as its duplicate. ERRORS never lists the fragment, FIX can't replace it, and it's still published after row 1 is mended. A cell of over 10,000 lines with such a quote isn't refused as a long row either: 10,001 inner lines were published, with two errors.
2. **Should two stray quotes be able to swallow rows with no error?** The lines `1,"bad`, `2,ok`, `3,pipe 12"` and `4,x` give `accepted=2 rejected=0`, and ids 2 and 3 aren't in the table. With over 10,000 lines between the quotes, the file is refused and has to be sent again.
3. **Should a reader be told that the table was replaced?** I dropped a table and committed another under its name while the client's `export` was waiting on a pipe. It printed 8,000 rows of the old one and 92,000 of the new, and exited with 0.
4. **Should a late ALLOW win?** `ALLOW t 5` was held up on one connection, and sent again on a second, followed by `ALLOW t 0`. The first then arrived, and COMMIT published a table with a rejected row. No reply shows the allowance, and README.md calls resending "always safe".
5. **Should the quota count keys?** By bug 2's figures, one customer can fill the shared disk with about 60 times their quota.

### What else I tried, and found right
- The edges of each type and option, byte order marks, empty files, bare CRs, rows at their size limit, the largest numbers in requests, malformed requests, wrong tokens, and another customer's requests.
- 40 drawn files in Windows-1252 with German dates and numbers, for two customers. Each was sent by two racing clients in different chunk sizes, beside an ALLOW, through 19 kills and shutdowns. Every error and exported row matched a model in Python.
- 425 MB of six million rows with three keys: 286 s to upload on a busy machine, 32 s to export and 274 s to sweep, in 240 MB of memory. Also a million blank lines, a million duplicates, a line of 100 MB, 2,000 columns and 20,000 replacements.
- Resuming with another file, a shorter one and a link, piping `export` into `upload`, and hanging up in the middle of a request's line. A second server on one data folder refuses to start, as does one whose journal or table file is cut in half.

I didn't try a full disk, or a data folder from an earlier build.

## 2027-01-07, a second review, of 78815dd
The code is the same as above, so those findings still stand. I looked at the client, disk faults, earlier builds' data and load.

### Bugs
I found one. It loses no data.

**1. The client can't resume an upload if it takes over five minutes to read the part that was already sent.**

    seq 1000000 > a.csv
    slowly() { python3 -c "
    import sys, time
    while b := sys.stdin.buffer.read(15000):
        sys.stdout.buffer.write(b); sys.stdout.flush(); time.sleep(1)" < a.csv; }
    client BEGIN a comma no_header 0 n:int
    (head -c 6000000 a.csv; sleep 30) | client upload a /dev/stdin   # Ctrl-C after 25 s, at bytes=5242880
    slowly | client upload a /dev/stdin

- *The right answer* is `OK correcting … accepted=1000000 rejected=0`. README.md says "run it again to resume", and that an upload "goes on from where it stopped". SPEC.md is about huge files, and a customer may keep 100 GB.
- *What it did:* after seven minutes the client printed `[Errno 32] Broken pipe`, and the import was still at `bytes=5242880`. Running it again doesn't help. With 8 MiB of a 13 MB file sent, and a steady 25 KB/s, two tries failed alike, while an upload from the start at that pace succeeded.
- *At a real size:* I killed the server 4.4 GB into a file of 4.9 GB, and resumed from `bzip2 -dc`, at 10 MB/s. It failed in the same way after 421 s, with nothing added. From an unpacked copy in the system's cache, it then resumed in 13 s. By the same sum, a plain file on a disk or share that reads 100 MB/s couldn't be resumed past about 30 GB.

### For the owner to decide
These are numbered on from the five above. I tried each one.

6. **Should a late DROP delete a newer table?** `DROP t` was held up on one connection, and sent again on a second. I then began, uploaded and committed another `t`. The first DROP arrived, and the new table was gone. It's the same kind of gap as 4, but it loses a committed table, and README.md calls resending "always safe".
7. **Should the client's `errors` show that it has cut a row short?** It prints the first 200 bytes between quotes, with no mark, and no command of the client shows the rest. I copied a 239-byte row from it, mended the id and sent it by `fix`. It was accepted and published without the end of its last cell. A second `fix` with the whole text got `ERR not_rejected`, so a wrong replacement that's valid costs a new upload.
8. **Should one damaged byte stop every customer?** I flipped a bit in a table file that held one customer's rows. The server started, and ROWS got `ERR down` partway, with no wrong row. Another customer could upload about 110 MB more, and then got `ERR down` too, even after the damaged import was dropped and the server restarted. The log says to restore the file from a backup, but README.md doesn't mention backups.
9. **Should a dropped import count against the quota until it's removed?** With `--max-bytes 100000000`, one customer uploaded and dropped a 12 MB file on four connections. Rows came in faster than they were removed, and after three minutes the data folder was 1 GB. It was down to 150 MB about a minute after the customer stopped.
10. **Should a UTF-8 byte order mark be refused in a Windows-1252 import?** Such a file, with the row `Müller`, was committed with no error and exported as `MÃ¼ller`. The ticket for the options asked for that, but the mark is good evidence of a wrong option.
11. **Is any data left from the first build (45eb0e4)?** I had that build take most of a row of 15,000 lines. Today's took the rest, and committed the row's 14,998 inner lines as rows, against rule 8. Data from the later builds got `ERR long_row`.

### What else I tried, and found right
- Data folders from 45eb0e4, 41f7d3e, c9417cd and dbf064f, with imports that were committed, being corrected, just dropped or cut inside a character. After the upgrade, ALLOW and resuming worked, and the errors, rows and exports were those of a new upload.
- A failing disk under the built server, 22 times, by a limit on file sizes and by injected `ENOSPC` and `EIO`, with kills in between. Each upload got `ERR down`, went on later, and exported exactly its file. I didn't fill a real disk.
- Removing, emptying and flipping a bit in each data file but the reserves, and swapping the folder under a running server. It refused to start, said `ERR down` or was unharmed, and never gave a wrong row.
- With `STET_MEMORY=256M`, 12 million rows with four random keys, and 4 GB of rows of up to 250 KB. Both stayed under 150 MB, and exported at their full size after a kill. The second's disk space came back after DROP.
- Filling the memory with layouts, restarting and dropping them. Thousands of requests sent at once, with their replies unread. Odd column names, odd TOKENS, and a right token after 300 wrong ones.
- 30 uploads at once, each of 131,072 short rows with a key, took 53 s on a busy machine. With 120, all of them passed the client's timeout of two minutes, and another customer's BEGIN took 9 s.
