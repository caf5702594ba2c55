# Reviews

## 2027-01-08, at 1e5b480

Two bugs were found. Neither loses data or lets a voucher be committed twice.

### Bugs

**1. An abandoned attempt is answered with a PIN that another vendor has sold.** Make the stock of
README.md's first example. Run B reads a pipe that stays open, and A and C are ordinary runs.

    A  ann: begin s1
    A  ann: delete from stock limit 1 returning pin    -- pin='1111', and run A ends
    B  ann: begin s1                                   -- the script is run again, as attempt 2
    C  abandon s1 2
    C  bob: begin s2
    C  bob: delete from stock limit 1 returning pin    -- pin='1111'
    C  bob: commit
    C  ann: begin s1                                   -- s1 attempt 3 began
    B  ann: delete from stock limit 1 returning pin

- Right: `ann: error: s1 attempt 2 is blocked`. NOTES.md says that an abandoned attempt's statements
  are refused, "even those that a script which is run again would have had answered from the record".
  It is refused if s1 hasn't been begun again.
- Seen: `ann: 1 row` and `pin='1111'`, which bob has sold. B learns nothing until its `commit`, which
  is refused. It's also shown the PIN while bob only holds it.
- B is shown bob's PIN too if C ends the sale by `ann: resume s1` and then `abandon s1 3` or
  `ann: rollback`, and doesn't begin it again.

**2. A large batch whose sale has failed takes minutes to be refused.** Load a batch in one sale, so
that it goes in whole or not at all. Its first serial is already in stock, as when a file is loaded
twice. With the same stock as above:

    python3 -c "
    print('ann: begin b')
    for i in range(1, 250001): print(f\"ann: insert into stock values ({i}, '{i:020}')\")
    print('ann: commit')" | tmp/main tmp/shop

- Right: the first insert fails, and the rest are refused within seconds, since none is run or stored.
  With 250,000 copies of the first insert, the same refusals take 6 s.
- Seen: the right answers, after 148 s. That's longer than a successful load of as many rows (86 s).
  Twice the lines take four times as long: 7 s for 50,000 and 28 s for 100,000.

### Gaps for the owner to decide

Each was seen. README.md and NOTES.md allow them, but they could hurt.

- **Running a script again can put a sold voucher back in stock.** A script inserts `(1, '1111')`
  outside a sale, and then sells it. Run again, as README.md advises after a kill, it inserts that row
  anew and exits with 0. The next sale sells 1111 a second time.
- **Running a script again brings back a mistyped setting.** `sequence r 50001`, `sequence r 5001` and
  a draw give 5001. On a second run the typo is accepted, its correction is refused with
  `r has already given 5001`, and the draw gives 50001.
- **Receipt numbers can part from the printed book** (NOTES.md's open question). Set 5002 by mistake,
  draw once, and set 5001: the next draws are 5001 and 5003, with no warning. And after
  `sequence r 5001`, a failed `insert into typo values (next(r))` uses up 5001, which nobody saw. It
  can't be set again, so that page of the book is lost.
- **A journal that has lost whole records gives no sign.** Cut back to its size before a sale, as by a
  restored backup, it sold the same PIN with the same receipt number, and exited with 0. Zeroing its
  last 30 bytes also forgets a commit, but does print the warning.
- **A debit can be made too often or too seldom.** Take `update acct set credit = credit - 10 where
  id = 1`. Answered, and then sent again after a `resume` in the same run, it takes 20. Sent twice with
  no connection, and once after `resume`, it takes 10, and the sale commits.
- **A change with no `returning` is compared only by its count.** That debit was answered at a credit of
  100. The credit was then set to 0, and the sale committed, leaving -10.
- **A sale may commit and leave its voucher in stock.** It selects a PIN, and its delete finds 0 rows.
  The next sale commits with the same PIN.
- **An unmarked table gives a resumed sale a second PIN,** and nothing warns that a mark is missing.
- **`:COLUMN` is slow in a very long sale.** Loading 250,000 rows, a line each, with a `:batch` from the
  sale's first answer took 259 s, against 86 s with a constant.

### What else was tried, with nothing found

- 15,000 random statements, in and out of sales and across resumes, against SQLite.
- 100,000 random lines over three open runs, with takeovers, late marks, delayed commits, abandons and
  settings. There was no panic, all runs agreed, no sale took two marked vouchers, and the numbers
  matched a plain model.
- Six racing tills, with 330 kills and random settings: 480 sales, 480 PINs and 480 receipt numbers.
- A journal cut at every byte and damaged at every byte; one overwritten or moved while in use; and one
  reached through links. A link that leads out of the database's folder is refused.
- Closed and full outputs, the program piped into itself, and the journal as a script.
- The edges of `sequence`, `limit` and attempt numbers, keywords as names, CRs and control characters.
- A million vouchers, with 5,000 sales left open. A sale that sorts them by another column takes up to
  0.7 s.

Power cuts and failed syncs weren't tried.
