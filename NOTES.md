# Notes

## Open questions about the spec
None.

## Rules that must always hold
1. One sale never issues two vouchers, however often it is interrupted. A sale that commits after a
   table was marked has picked at most one voucher, whatever its scripts send.
2. Once an attempt is declared uncommitted, nothing revives it: not a delayed commit message, and
   not a restart.
3. A replay continues only if every earlier answer is identical, including row order and generated
   values. Otherwise I'm told the first one that differs.
4. If I'm told that a sale committed, it stays committed, even if the power fails.
5. A sale takes effect whole or not at all, and nobody sees its changes before it commits.
6. Two vendors never sell the same voucher: a sale commits only if what it saw is still true.
7. A sequence never gives the same number twice, however it's set.
8. A mark that was answered survives a restart or a power cut, and binds runs that are already under
   way.
9. No part of an unfinished line is ever carried out.
10. While a sale holds a voucher, no other sale picks it and nothing else changes or removes it,
    across runs, kills and power cuts.
11. A voucher is held only by an open sale, and `sales` shows every hold.
12. A sale that got its hold by one statement, and otherwise only inserts keys that nobody else uses,
    can always resume and commit until it's rolled back or abandoned.
13. A sequence's setting that was answered survives a restart or a power cut, and binds runs that are
    already under way.
14. A sale that's open when a sequence is set keeps the numbers that it was given, when it resumes and
    when it commits.
15. Damage that has an intact record after it never erases a sale.
16. A key that a sale has sold never comes back into its table, across runs, kills and power cuts.
17. A blocked attempt's statements are never answered.

## Other rules
- A sale belongs to the vendor who first began it. Nobody else can begin or resume it.
- Names of vendors and sales are letters, digits, `_` and `-`, and their case matters. In SQL it
  doesn't. A comment after such a name needs a space before it, since `s1--x` is a name.
- `begin` and `resume` drop the vendor's current connection, and so does any line of that vendor's
  that's refused. An open sale never expires.
- A statement in a sale sees the latest committed rows, under the sale's own changes.
- Only what the client was shown is compared. A change with no `returning` answers with a count, so
  its replay may change other rows, or start from other values, and still match.
- A replay keeps the values that `next()`, `uuid()` and `now()` first gave, and makes no new ones.
- A statement that fails in a replay counts as an answer that differs.
- Once an answer has differed, `resume` reports the same difference, even if the data changes back.
  The sale may be begun again under the same name, and its old attempts stay blocked.
- A replay or a commit counts the rows that it picks itself. Unless the sale holds a voucher, they may
  not be those that were picked before, so long as every answer is the same. A resume then holds the
  voucher that its replay picked.
- A hold is on a table and a key. If the holder deletes its voucher and inserts that key again, the
  new row is the one that it holds.
- A sale holds a voucher that it inserted itself and then picked. `sales` shows the key, and anyone
  else's insert of it fails with `TABLE already has the key KEY`, though no select or count finds it.
- A sale has sold a key even if it had inserted that row itself.
- A sold key that's already back in an older database can be updated, and sold once more. An insert of it
  fails as a duplicate. Once it's deleted it can't be put back, even by the sale that deleted it.
- An insert of a sold key is refused for that before a null in its row is, as with a duplicate key.
- An older version of the program doesn't refuse sold keys, and the rows that it puts back stay.
- A blocked attempt's statement is refused as blocked before it's compared with the record. That drops
  the connection like any refusal, so the vendor's later lines get `not in a sale`.
- Rows that an open sale picked before their table was marked count too. If it has several, it can't
  resume or commit, and any statement that picks a marked row fails, even one that it already had.
  Its other statements are still answered.
- A statement's own error, such as a null where none is allowed, comes before the refusal of a second
  voucher or of a held one. A row that it passes over can't make it fail.
- Marking a table again changes nothing. An older version of the program stops with 3 at the first
  mark, hold, abandoned attempt or setting of a sequence that it doesn't know.
- If a vendor's statement is refused or is sent with no connection, that run can't go on with the
  sale or commit it until it has sent the statement again, or says `begin`. If there are several, it
  sends each once, in their first order. They're owed to the sale that the vendor last named in that
  run, or else to the first that it names.
- A script that's run again has to repeat the sale's recorded statements letter for letter.
- A run that resumes a sale which it didn't begin can't repeat one of its recorded statements, since
  that run may itself be a repeat. That goes for a harmless select too, and this refusal comes before
  that of a second voucher. Running the sale from `begin` can repeat them. Two statements are the
  same if they differ only in case, spacing, comments or `returning`. One with other clauses is new,
  even if it would pick the same rows.
- A run can't resume a sale whose record no longer starts with the answers that it saw, as when
  another run has begun the sale again.
- A number from a sequence is used up even if its statement or its sale fails, so `sequence` can't go
  back to it. One that a setting only jumped over isn't used up.
- `next()` and `uuid()` are refused where several rows would share one value.
- A table has exactly one primary key, which can't be updated. Tables can't be dropped or altered.
- Integers have 64 bits, and a sum that doesn't fit fails. Text is ordered by its bytes, and null
  sorts first.
- A run whose turn has come may go on for 2 ms, so several quick lines can pass a waiting one.
- A run that's suspended while it waits is passed over within 0.4 s, and has its place back when it
  wakes. One that's suspended in its turn stops the others, which say so after 10 s.
- A run that can't open or lock DATABASE/queue takes its turns in no order, as an older version does.
- A forged record with a good checksum may make a run panic, and that's accepted.
- A run stops if its journal is replaced or cut short. But if that's done between runs, as by
  restoring a backup, later sales are forgotten and could be issued again.
- A record is intact if it has its seal, as each does before its line is answered. Bytes that are added
  to the last record or lost from it are refused as damage too, so long as its seal is there. If the last
  record has no seal yet, and whole seals were lost just before it, it passes for a torn write.
- A run reports a cut of the journal just before it makes it, so if it's killed in between, the next
  run reports the same bytes. A torn seal is cut and reported too, though its record is kept.
- A run whose sync fails takes back what it had just added, reports that cut too, and stops with 3.
  If a write fails partway, the part that was written is taken back with only the write's own error,
  since its size isn't known. Nobody had been told of those bytes.
