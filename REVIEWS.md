# Reviews

## 2027-01-07, of 8a5a2b7

### Bugs
Both need unusual input. I saw no lost data, no panic, and nothing of one customer's shown to another.

**1. One over-long line with a stray quote can get the whole file refused as a long row.**

    python3 -c "print('1,' + 'x' * 300000 + ' 5\" nail\n2,ok\n3,pipe 12\"\n4,ok')" > a.csv
    client BEGIN a comma no_header 9 id:int,note:text
    client upload a a.csv

- *The right answer* is `OK correcting … accepted=2 rejected=2`, with row 1 `too_long` and row 3 `bad_quoting`. No cell begins with a quote, so no row has several lines. README.md says that a row over its limit "is rejected as `too_long` if it's one line", and NOTES.md that "a stray quote spoils its own line". The program does give that answer if `5" nail` comes before the x's.
- *What it did:* `ERR long_row 1`. The import stays at `receiving bytes=300027 accepted=1 rejected=2`, row 4 is never read, and FIX and COMMIT get `ERR not_ended`, so the whole file has to be sent again. It's the same with 262,200 x's, but not with 262,000. A quoted cell does it too: `1,"xxx… 5" nail"`, followed later by a good row whose quoted cell begins with a line break.

**2. In Windows-1252, long keys take several times the memory and disk that README.md gives, and a small server never takes the chunk.**

`BEGIN t encoding=windows1252 comma no_header 0 a:text a a a a a a a a`, and then lines of 340 bytes drawn from 80, 85, 93 and 94 in hex, in chunks of 1 MiB. That's within every limit.

- *The right answer,* by README.md's Limits, is "about 50 MB" to save a chunk with eight long keys, and "ten times its file's size on disk". A reset needs "many of those at once", and the request can then be sent again.
- *What it did:* one chunk took the process from 7 MB to 193 MB. With `STET_MEMORY=256M` and a single client, the connection was reset on each of three tries. A file of 10 MB (30,000 lines) left a data folder of 753 MB, even after a restart and some idle minutes, and counted as 12 MB of the quota. In UTF-8, with keys of 1,000 bytes, the figures were 81 MB and 284 MB, and 256M was enough. (A data folder with little in it can take 100 MB.)

### For the owner to decide
README.md or NOTES.md names each of these gaps. I tried them, and they could hurt a user.

1. **Should a line from inside a broken cell be published as a row?** With `id:int,note:text` and the key `id`, send the lines `1,"Parts:`, `7,bolt`, `the 5" ones"` and `7,nut`. The fragment `7,bolt` is accepted, and the real row `7,nut` is rejected as its duplicate. ERRORS never lists the fragment, FIX can't replace it, and it's still published after row 1 is mended. A cell of over 10,000 lines with such a quote isn't refused as a long row either: 10,001 inner lines were published, with two errors.
2. **Should two stray quotes be able to swallow rows with no error?** The lines `1,"bad`, `2,ok`, `3,pipe 12"` and `4,x` give `accepted=2 rejected=0`, and ids 2 and 3 aren't in the table. With over 10,000 lines between the quotes, the file is refused and has to be sent again.
3. **Should a reader be told that the table was replaced?** I dropped a table and committed another under its name while the client's `export` was waiting on a pipe. It printed 8,000 rows of the old one and 92,000 of the new, and exited with 0.
4. **Should a late ALLOW win?** `ALLOW t 5` was held up on one connection, and sent again on a second, followed by `ALLOW t 0`. The first then arrived, and COMMIT published a table with a rejected row. No reply shows the allowance, and README.md calls resending "always safe".
5. **Should the quota count keys?** By bug 2's figures, one customer can fill the shared disk with about 60 times their quota.

### What else I tried, and found right
- The edges of each type and option, byte order marks, empty files, bare CRs, rows at their size limit, the largest numbers in requests, malformed requests, wrong tokens, and another customer's requests.
- 40 drawn files in Windows-1252 with German dates and numbers, for two customers. Each was sent by two racing clients in different chunk sizes, beside an ALLOW, through 19 kills and shutdowns. Every error and exported row matched a model in Python.
- 425 MB of six million rows with three keys: 286 s to upload on a busy machine, 32 s to export and 274 s to sweep, in 240 MB of memory. Also a million blank lines, a million duplicates, a line of 100 MB, 2,000 columns and 20,000 replacements.
- Resuming with another file, a shorter one and a link, piping `export` into `upload`, and hanging up in the middle of a request's line. A second server on one data folder refuses to start, as does one whose journal or table file is cut in half.

I didn't try a full disk, or a data folder from an earlier build.
