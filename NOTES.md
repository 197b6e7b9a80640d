# Notes

## Open questions about the spec
- **May a row be replaced while the file is still arriving?** Not here. A replacement could take a unique key before or after a later row does, so the result would depend on where the upload was interrupted. Errors can be read at any time, and replacements are taken once the file has ended.
- **Where does a row with a stray opening quote end?** Read strictly, it would swallow the rows after it, and they'd all count as one error. Here it ends with its first line, and the following lines are rows of their own. The cost is that when a real multi-line row has broken quotes, or is over the size limit, each of its lines is judged as a row, and one that looks valid is accepted.
- **What is the error allowance?** A number of rejected rows, not a share, fixed when the import begins.
- **What is publishing?** A committed table's accepted rows can be read back by the customer who sent them. Nothing is sent anywhere else.

## Rules that must always hold
1. I get the same accepted rows and the same errors wherever my file was split or interrupted.
2. Every row of my file is counted exactly once, as accepted or as rejected.
3. If more rows are rejected than I allowed, none of my rows are published.
4. Every accepted row has the right types, and no two share a unique key.
5. A replacement changes only the rejected row that it names, and a committed table never changes.
6. What the server has confirmed is still there after a crash, and a damaged chunk is never used.
7. No other customer can see or change my imports.
