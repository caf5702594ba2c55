# Notes

## Open questions about the spec
None.

## Rules that must always hold
Each holds across runs, kills and power cuts.

1. One sale never issues two vouchers, however often it is interrupted. A sale that commits after a
   table was marked has picked at most one voucher, whatever its scripts send.
2. Two vendors never sell the same voucher: a sale commits only if what it saw is still true.
3. Once an attempt is declared uncommitted, it's blocked for good. Neither a delayed commit message nor
   a restart revives it, and its statements are never answered.
4. A replay continues only if every earlier answer is identical, including row order and generated
   values. Otherwise the vendor is told the first one that differs. An open sale keeps the numbers
   that it was given, when it resumes and when it commits, even if their sequence has been set since.
5. A commit, a mark or a sequence's setting that has been answered is never lost, and it binds runs
   that are already under way.
6. A sale takes effect whole or not at all, and nobody sees its changes before it commits.
7. Only an open sale holds a voucher, and `sales` shows every hold. While it lasts, no other sale picks
   that voucher, and nothing else changes or removes it.
8. A sale that got its hold by one statement, and otherwise only inserts keys that nobody else uses,
   can always resume and commit until it's rolled back or abandoned.
9. A key that a sale has sold never comes back into its table.
10. A sequence never gives the same number twice, however it's set.
11. No part of an unfinished line is ever carried out.
12. Damage to the journal that has an intact entry after it never erases a sale.

## Other rules

**Sales and connections**
- A sale belongs to the vendor who first began it. Nobody else can begin or resume it. It never expires.
- Names of vendors and sales are letters, digits, `_` and `-`, and their case matters. In SQL it
  doesn't. A comment after such a name needs a space before it, since `s1--x` is a name.
- `begin` and `resume` drop the vendor's current connection, and so does any line of that vendor's
  that's refused. The vendor's later lines then get `not in a sale`.
- A statement in a sale sees the latest committed rows, under the sale's own changes.

**Replays**
- Only what the vendor was shown is compared, so a replay may change other rows and still match.
- A statement that fails in a replay counts as an answer that differs.
- Once an answer has differed, `resume` reports the same difference, even if the data changes back.
- A replay counts the rows that it picks itself. Unless the sale holds a voucher, they may not be those
  that were picked before, so long as every answer is the same.

**Vouchers**
- Marking a table again changes nothing.
- Rows that an open sale picked before their table was marked count too. If it has several, it can't
  resume or commit, and any statement that picks a marked row fails, even one that it already had.
  Its other statements are answered.
- If a holder deletes its voucher and inserts that key again, the new row is the one that it holds.
- A sale can hold, and sell, a voucher that it inserted itself and then picked. While it's held, `sales`
  shows the key, and anyone else's insert of it fails with `TABLE already has the key KEY`, though no
  select or count finds it.

**Scripts that are interrupted**
- If a vendor's statement is refused or is sent with no connection, that run can't go on with the
  sale or commit it until it has sent the statement again, or says `begin`. If there are several, it
  sends each once, in their first order. They're owed to the sale that the vendor last named in that
  run, or else to the first that it names.
- A script that's run again has to repeat the sale's recorded statements letter for letter.
- A run that resumes a sale which it didn't begin can't repeat even a harmless select, since that run
  may itself be a repeat. Two statements are the same if they differ only in case, spacing, comments
  or `returning`. One with other clauses is new, even if it would pick the same rows.
- A run can't resume a sale whose record no longer starts with the answers that it saw, as when
  another run has begun the sale again.

**Which refusal comes first**
- A blocked attempt's statement is refused as blocked before it's compared with the record, and a
  repeat is refused before a second voucher is.
- An insert is refused for a duplicate or held key, then for a sold key, and then for a null.
- A statement's own error, such as a null where none is allowed, comes before the refusal of a second
  voucher or of a held one. A row that it passes over can't make it fail.

**SQL**
- A number from a sequence is used up even if its statement or its sale fails, so `sequence` can't go
  back to it. One that a setting only jumped over isn't used up.
- `next()` and `uuid()` are refused where several rows would share one value.
- A table has exactly one primary key, which can't be updated. Tables can't be dropped or altered.
- Integers have 64 bits, and a sum that doesn't fit fails. Text is ordered by its bytes, and null
  sorts first.

**Turns**
- A run whose turn has come may go on for 2 ms, so several quick lines can pass a waiting one.
- A run that's suspended while it waits is passed over within 0.4 s, and has its place back when it
  wakes. Runs that wait behind one that's suspended in its turn say so after 10 s.
- A run that can't open or lock DATABASE/queue takes its turns in no order.

**The journal**
- A run stops if its journal is replaced or cut short while it's under way.
- An entry is intact if it has its seal, as each does before its line is answered. Bytes that are added
  to the last entry or lost from it are refused as damage too, so long as its seal is there. If the last
  entry has no seal yet, and whole seals were lost just before it, it passes for a torn write.
- A run reports a cut of the journal just before it makes it, so if it's killed in between, the next
  run reports the same bytes. A torn seal is cut and reported too, though its entry is kept.
- A run whose sync fails takes back what it had just added, reports that cut too, and stops with 3.
  If a write fails partway, the part that was written is taken back with only the write's own error,
  since its size isn't known. Nobody had been told of those bytes.

**Older versions**
- An older version stops with 3 at the first mark, hold, abandoned attempt or setting that it doesn't
  know. It takes its turns in no order, and it doesn't refuse sold keys. A sold key that it has put back
  can be updated, and sold once more, and an insert of it fails as a duplicate. Once it's deleted it
  can't be put back, even by the sale that deleted it.
