# Reviews

## 2027-01-08, at 1e5b480

Two bugs were found. Neither loses data or lets a voucher be committed twice.

### Bugs

**1. An abandoned attempt is answered with a PIN that another vendor has sold.** Make the stock of
README.md's first example. Run B reads a pipe that stays open, and A and C are ordinary runs.

    A  ann: begin s1
    A  ann: delete from stock limit 1 returning pin    -- pin='1111', and run A ends
    B  ann: begin s1                                   -- the script is run again, as attempt 2
    C  abandon s1 2
    C  bob: begin s2
    C  bob: delete from stock limit 1 returning pin    -- pin='1111'
    C  bob: commit
    C  ann: begin s1                                   -- s1 attempt 3 began
    B  ann: delete from stock limit 1 returning pin

- Right: `ann: error: s1 attempt 2 is blocked`. NOTES.md says that an abandoned attempt's statements
  are refused, "even those that a script which is run again would have had answered from the record".
  It is refused if s1 hasn't been begun again.
- Seen: `ann: 1 row` and `pin='1111'`, which bob has sold. B learns nothing until its `commit`, which
  is refused. It's also shown the PIN while bob only holds it.
- B is shown bob's PIN too if C ends the sale by `ann: resume s1` and then `abandon s1 3` or
  `ann: rollback`, and doesn't begin it again.

**2. A large batch whose sale has failed takes minutes to be refused.** Load a batch in one sale, so
that it goes in whole or not at all. Its first serial is already in stock, as when a file is loaded
twice. With the same stock as above:

    python3 -c "
    print('ann: begin b')
    for i in range(1, 250001): print(f\"ann: insert into stock values ({i}, '{i:020}')\")
    print('ann: commit')" | tmp/main tmp/shop

- Right: the first insert fails, and the rest are refused within seconds, since none is run or stored.
  With 250,000 copies of the first insert, the same refusals take 6 s.
- Seen: the right answers, after 148 s. That's longer than a successful load of as many rows (86 s).
  Twice the lines take four times as long: 7 s for 50,000 and 28 s for 100,000.

### Gaps for the owner to decide

Each was seen. README.md and NOTES.md allow them, but they could hurt.

- **Running a script again can put a sold voucher back in stock.** A script inserts `(1, '1111')`
  outside a sale, and then sells it. Run again, as README.md advises after a kill, it inserts that row
  anew and exits with 0. The next sale sells 1111 a second time.
- **Running a script again brings back a mistyped setting.** `sequence r 50001`, `sequence r 5001` and
  a draw give 5001. On a second run the typo is accepted, its correction is refused with
  `r has already given 5001`, and the draw gives 50001.
- **Receipt numbers can part from the printed book** (NOTES.md's open question). Set 5002 by mistake,
  draw once, and set 5001: the next draws are 5001 and 5003, with no warning. And after
  `sequence r 5001`, a failed `insert into typo values (next(r))` uses up 5001, which nobody saw. It
  can't be set again, so that page of the book is lost.
- **A journal that has lost whole records gives no sign.** Cut back to its size before a sale, as by a
  restored backup, it sold the same PIN with the same receipt number, and exited with 0. Zeroing its
  last 30 bytes also forgets a commit, but does print the warning.
- **A debit can be made too often or too seldom.** Take `update acct set credit = credit - 10 where
  id = 1`. Answered, and then sent again after a `resume` in the same run, it takes 20. Sent twice with
  no connection, and once after `resume`, it takes 10, and the sale commits.
- **A change with no `returning` is compared only by its count.** That debit was answered at a credit of
  100. The credit was then set to 0, and the sale committed, leaving -10.
- **A sale may commit and leave its voucher in stock.** It selects a PIN, and its delete finds 0 rows.
  The next sale commits with the same PIN.
- **An unmarked table gives a resumed sale a second PIN,** and nothing warns that a mark is missing.
- **`:COLUMN` is slow in a very long sale.** Loading 250,000 rows, a line each, with a `:batch` from the
  sale's first answer took 259 s, against 86 s with a constant.

### What else was tried, with nothing found

- 15,000 random statements, in and out of sales and across resumes, against SQLite.
- 100,000 random lines over three open runs, with takeovers, late marks, delayed commits, abandons and
  settings. There was no panic, all runs agreed, no sale took two marked vouchers, and the numbers
  matched a plain model.
- Six racing tills, with 330 kills and random settings: 480 sales, 480 PINs and 480 receipt numbers.
- A journal cut at every byte and damaged at every byte; one overwritten or moved while in use; and one
  reached through links. A link that leads out of the database's folder is refused.
- Closed and full outputs, the program piped into itself, and the journal as a script.
- The edges of `sequence`, `limit` and attempt numbers, keywords as names, CRs and control characters.
- A million vouchers, with 5,000 sales left open. A sale that sorts them by another column takes up to
  0.7 s.

Power cuts and failed syncs weren't tried.

## 2027-01-08, at 5531e49

The code is the same as above, and this review looked where that one didn't. Three more bugs were
found. The first loses committed sales, though only from a journal that has been damaged.

### Bugs

**1. A byte that's added or lost in the middle of the journal erases every sale after it.** Make the
stock of README.md's first example. Here the owner mends a mistyped PIN in the file, where it's plain
text:

    tmp/main tmp/shop <<'END'
    insert into stock values (3, '333')
    ann: begin s1
    ann: delete from stock limit 1 returning pin
    ann: insert into issued values ('s1', next(receipts), :pin) returning receipt
    ann: commit
    END
    LC_ALL=C sed -i s/333/3333/ tmp/shop/journal
    echo sales | tmp/main tmp/shop

- Right: `the journal is damaged at byte 308`, exit code 3, and the file left alone, as happens with
  `s/333/334/`. README.md says that "damage is refused" unless it "runs to the very end of the file".
  Here every later record is whole, and has only moved by a byte.
- Seen: `0 rows`, exit code 0, and the warning `vend: cut 531 bytes off the end of the journal`. No copy
  is kept, so undoing the edit can't bring s1 back. The next sale commits with s1's PIN and receipt
  number, 1111 and 1.
- A faulty copy does the same. With 4,096 bytes missing from the middle of a journal of 1,000 sales, a
  `select count(*)` erased the second half of the file, and found 415. A byte was also added, and one
  removed, at each offset after the signature, and none of those 1,646 files was refused as damaged.

**2. A till waits minutes for one line while another run's script goes on.** Make the same stock, and
fill it to README.md's two million vouchers, with serials as 20-digit PINs. The owner withdraws a list of
PINs, at about 0.1 s a line:

    python3 -c "
    for i in range(1000, 7000): print(f\"delete from stock where pin = '{i:020}'\")" > tmp/recall
    tmp/main tmp/shop tmp/recall

Meanwhile a run that's already open sends sales like the one above, with 0.2 s between its lines.

- Right: each of the till's lines waits for a line or so of the owner's. README.md says that "several
  runs can use one database at once", and that they "take turns".
- Seen: the right answers, but one sale took 298 s. Its `delete` waited 159 s, while the owner's run had
  1,684 turns, and its `commit` waited 137 s. In a second trial, a `begin` waited 173 s. It's a matter of
  luck, and about half of the lines took under 2 s. After 10 s, the till prints advice to "end the run
  that has" the lock.
- In a short trial with 200,000 vouchers, no line waited over 0.4 s.

**3. Going on with a large batch by `resume` takes minutes.** With the same stock, a load of 250,000
vouchers in one sale is interrupted halfway, and a new run sends the rest:

    rows() { python3 -c "
    for i in range($1, $2): print(f\"ann: insert into stock values ({i}, '{i:020}')\")"; }
    (echo 'ann: begin b'; rows 3 125003) | tmp/main tmp/shop
    (echo 'ann: resume b'; rows 125003 250003; echo 'ann: commit') | tmp/main tmp/shop

- Right: the second half takes about as long as the first, which took 34 s. Sending the whole batch
  again from `begin` takes only 60 s.
- Seen: the right answers, after 393 s. A batch of 100,000 took 63 s, against 17 s from `begin`. Unlike
  in the earlier review's bug 2, no line fails or is refused.

### Gaps for the owner to decide

Each was seen. README.md and NOTES.md allow them or say nothing, but they could hurt.

- **The report of a difference gives away a PIN that's still for sale.** A sale finds the marked stock
  empty, voucher 3333 comes in, and `resume` answers `now: 1 row` and `pin='3333'`. Nobody holds it, and
  bob then sells it. Each later `resume` shows it again.
- **A new run commits a sale without the statement that was lost.** A run deletes a voucher, disconnects,
  has its `insert into issued` refused, and ends. In the next, `resume` and `commit` succeed, with exit
  code 0. The voucher has left the stock, and `issued` has no row for it.
- **Running a killed script again undoes the owner's `abandon`.** Its `begin` starts attempt 2, which
  commits with exit code 0, though the customer may have been refunded.
- **A script with `commit delayed` and `deliver s1 1` never commits once it has been killed in that
  sale.** Each new run begins a later attempt, has its `deliver` refused, and leaves the voucher held.
- **A voucher can be sold after it has expired.** A sale that picked it by `where exp > now()` resumes
  and commits later, since its replay keeps the old time.
- **Subtracting a negative amount with no space drops the `where`.** As in other SQL, `update acct set
  credit = 50--5 where id = 1` has a comment, and it set every account to 50.
- **A mistyped sequence is accepted.** `sequence reciepts 5001` is answered as usual, and `receipts`
  goes on in the old book.
- **A run that's suspended during a line stops every till,** until it goes on or is killed. One had
  waited 30 s for `sales` when I ended it.
- **The PINs are open to the machine's other users.** Under the usual umask, the journal has mode 644
  and its folder 755. A `chmod 600` of the journal is kept.

### What else was tried, with nothing found

- 764 trials of a sale with real system calls made to fail, once or from then on: syncs, writes, reads,
  opens, locks and cuts. They included a kill before a failed sync, and a kill or a failure as the journal
  was then written out afresh. No reported commit was lost, and no PIN or receipt number was repeated.
- 300 databases that were written with random lines by builds of 6f3c6e1, 3c8aa5f, ca95295 and b14577f in
  turn. This version read the same rows and next numbers. An older one agreed too, or stopped with 3 and
  left the file alone.
- A backup restored under an open run, and grown to the same size or more with one PIN changed: the run
  stops. A `touch`, `chmod`, hard link or copy of the journal doesn't stop it.
- Odd names for the database, such as ones with a newline or that aren't UTF-8, and scripts from a link,
  a named pipe, /dev/stdin or a closed input.

Real power cuts weren't tried, nor a disk that drops what it failed to sync.
