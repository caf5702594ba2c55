# vend

vend is a small database for a shop that sells prepaid electricity. The shop keeps a stock of vouchers,
each with a secret PIN that a customer types into a meter. A vendor's till takes a voucher from the
stock, shows its PIN and records the sale. If the till loses its connection halfway, it can't tell
whether the sale went through, and starting afresh could give away a second voucher. vend settles what
happened, and lets the till finish the same sale with the same voucher.

It works like this:

- A **sale** is a transaction with a name. Its changes take effect together, when it **commits**.
- vend keeps a **record** of each sale, which has its statements and the answers that the vendor saw.
- Each try at finishing a sale is an **attempt**, and they're numbered from 1.
- A vendor who reconnects **resumes** the sale. If it had committed, vend says so and shows the record.
- Otherwise the old attempt is **blocked**. It can never commit, even if its commit message turns up late.
- vend then **replays** the sale, by running the recorded statements again on the current data. If
  every answer is the same, the sale goes on as a new attempt. If not, the sale ends, and the vendor is
  shown the first answer that differs.

## Running it

`stet build` writes the program to tmp/main, which is run as `tmp/main DATABASE [SCRIPT]`. DATABASE is a
folder, which is created if it's missing. With no SCRIPT, the program answers standard input a line at
a time. One such process is called a **run**.

This first run stocks a new shop with two vouchers. A vendor named ann then begins a sale and is shown
a PIN, but the run ends before she commits, which is the same as losing the connection.

    tmp/main tmp/shop <<'END'
    create table stock (serial int primary key, pin text not null)
    create table issued (sale text primary key, receipt int, pin text)
    insert into stock values (1, '1111'), (2, '2222')
    vouchers stock
    ann: begin s1
    ann: delete from stock limit 1 returning pin
    END

It prints:

    created stock
    created issued
    2 rows
    stock holds vouchers
    ann: s1 attempt 1 began
    ann: 1 row
      pin='1111'

In a second run, ann resumes the sale, gives it a receipt number and commits it. `:pin` stands for the
PIN that she was shown.

    tmp/main tmp/shop <<'END'
    ann: resume s1
    ann: insert into issued values ('s1', next(receipts), :pin) returning receipt
    ann: commit
    select * from stock
    END

The replay gives her the same PIN, and only that voucher leaves the stock:

    ann: s1 attempt 1 is blocked; 1 answer matched, so attempt 2 goes on
      1. delete from stock limit 1 returning pin
         1 row
           pin='1111'
    ann: 1 row
      receipt=1
    ann: s1 attempt 2 committed
    1 row
      serial=2 pin='2222'

To try it again, remove tmp/shop first. For a longer example, run
`tmp/main tmp/demo examples/interrupted.vend`. It shows a lost reply, a delayed commit, an abandoned sale
and a replay that differs over a price, and its output is in examples/interrupted.out.

## Limits that could hurt a shop

- **Only a table that's marked by `vouchers` is protected.** In any other, a till that resumes its sale
  and asks again can be shown a second PIN, and both leave the stock.
- **A sale may commit without removing its voucher,** as when it only selects the PIN, or its delete finds
  no row. The next sale is then shown the same PIN.
- **A script that's run again can undo later decisions.** It repeats its settings of sequences, even a
  mistyped one. Its `begin` restarts a sale that the owner has abandoned. Its `deliver` may name an old
  attempt, which leaves the sale open.
- **A lost statement is owed only in the run that sent it.** That run can't commit until it sends the
  statement again, but a new run can resume the sale and commit without it.
- **The report of a difference can show a PIN that's still for sale,** since it gives the new answer.
- **A replay keeps the old `now()`,** so a voucher that has expired since it was picked can be sold.
- **A change with no `returning` is compared only by its count of rows,** so a debit can still commit
  after the credit has gone.
- **A sold voucher is known by its key and not by its PIN,** so a PIN that's loaded again under a new
  key, as from `next()` or `uuid()`, can be sold twice.
- **An open sale keeps its voucher for ever,** unless it's finished or abandoned.
- **The journal holds PINs in plain text, with the usual file modes.** It's the file that has all the
  data, so keep the machine's other users out of the database's folder.
- **Sales that are lost from the very end of the journal are forgotten,** and their PINs are back in
  stock. Damage there gives a warning, but restoring an old backup gives none.
- **A run that's suspended in the middle of a line stops every till,** until it goes on or is killed.

## Scripts

Each line of a script is one of these, where `ann` stands for any vendor. `--` starts a comment anywhere
but in quotes or the name of a vendor or a sale, so `50--5` is just 50.

| Line | What it does |
|-|-|
| `ann: begin SALE` | Begins a sale, or begins again one that ended without committing. Any other is resumed |
| `ann: STATEMENT` | Runs a statement in the sale. If it fails, the attempt ends |
| `ann: commit`, `ann: rollback` | Ends the sale |
| `ann: disconnect` | Loses the connection, as the end of a run does |
| `ann: commit unanswered` | The commit arrives, but the connection is lost before its reply |
| `ann: commit delayed` | The connection is lost, and the commit is held up in the network |
| `deliver SALE ATTEMPT` | That attempt's delayed commit arrives, in this run or a later one |
| `ann: resume SALE` | Reconnects, and finds the commit or replays the sale |
| `sales`, `sales VENDOR` | Lists the open sales, or that vendor's, by when they last answered `began` |
| `abandon SALE ATTEMPT` | Ends that open attempt, even if its vendor is connected or its commit is delayed |
| `STATEMENT` | Runs a statement outside any sale, and commits it at once |
| `vouchers TABLE` | Marks a table as holding vouchers, for good |
| `sequence NAME N` | Makes N the next number of that sequence, whether it's new or in use |

No vendor's name goes before `sales`, `abandon`, `vouchers` or `sequence`. A sale is **open** from its
`begin` until it commits or ends without committing.

Every line needs its newline, since one without may have been cut off. Such a last line isn't run, and
it stops the script with `line N: it has no newline`, unless it's blank or only a comment.

### Statements

    create table NAME (COLUMN int|text [primary key] [not null], ...)    -- outside a sale
    insert into TABLE [(COLUMN, ...)] values (VALUE, ...), ... [returning OUTPUTS]
    select OUTPUTS [from TABLE ROWS]
    select count(*) from TABLE [where ...]
    update TABLE set COLUMN = VALUE, ... ROWS [returning OUTPUTS]
    delete from TABLE ROWS [returning OUTPUTS]

- ROWS is `[where TEST and ...] [order by COLUMN [desc], ...] [limit N]`. Rows that aren't otherwise
  ordered come in the order of their keys.
- A TEST compares two values by `= <> < <= > >=`, or is `VALUE is [not] null`.
- OUTPUTS is a list of `*`, `COLUMN` and `VALUE as NAME`.
- A VALUE is a column, an integer, `'text'`, `null`, one of those below, or several joined by `+`
  and `-`. A replay keeps the values that these had the first time, and makes no new ones.
  - `next(NAME)` is the next number of a sequence, from 1 unless it has been set.
  - `uuid()` is a random id, and `now()` is the milliseconds since 1970.
  - `:COLUMN` is that column of the sale's latest answer that has it. The statement fails unless that
    answer had exactly one row, so a sale that finds no voucher stops there.

### One voucher for each sale

Mark each table that holds vouchers. A select, an update or a delete **picks** the rows that its `where`
and `limit` leave, whatever it returns, and a sale may pick one row at most from all the marked tables
together. `count(*)` and inserts pick nothing, and the same row may be picked again. A statement that
would pick a second row fails with `a sale can take only one voucher`, in a replay or a commit too.
Statements outside a sale aren't limited.

Hand a voucher over only once its sale has committed. A commit replays the sale too, and something
else that it saw, such as a price, may have changed. If the sale ends or is abandoned, the next one is
shown the same PIN.

### Holds

A sale **holds** the voucher that it picks, by its table and key, from that statement's answer for as
long as the sale is open. Disconnections, resumes, delayed commits and restarts don't free it.

- Another sale's select, update or delete passes over held vouchers before its `limit` applies, and
  so may find 0 rows. `count(*)` still counts them, and an insert can't reuse their keys.
- If the holder's `where` fits its voucher, it sees that one alone. If it doesn't, or the sale has
  deleted it, finding any free one fails with `a sale can take only one voucher`.
- Both rules apply to a replay or a commit from its first statement.
- Outside a sale, a select sees held vouchers. An update or delete that picks one changes nothing, and
  answers `error: SALE holds TABLE KEY` for the first.

Nothing is held in an unmarked table, so two open sales can be shown the same row, and only the first
of them to commit gets it. A sale that picked before the mark, or under a version without holds, holds
nothing until a successful resume or a new statement picks a voucher.

`sales` shows each open sale, with nulls if it holds nothing:

    2 rows
      sale='s1' vendor='ann' attempt=2 table='stock' key=1
      sale='s7' vendor='bob' attempt=1 table=null key=null

`abandon s1 2` then frees that voucher and blocks the attempt, and the sale may be begun again. It's
refused for an attempt that has committed, is blocked or hasn't begun.

### Sold keys

A sale that deletes a row, and commits without putting it back, has **sold** that key if the table is
marked at that moment. Inserting it into that table then fails as a duplicate key does, in a sale or a
replay too, but with `stock has already sold the key 1`. Nothing else makes a key sold: not an update, a
rollback or a delete outside a sale. Sales in older databases count, and rows that are already back stay.

### Receipt numbers

To start a new receipt book, send `sequence receipts 5001`, which answers `receipts goes on from 5001`.
N is from 1 to 1000000000000, and a mistyped name just starts another sequence. The latest setting
stands, even if it's lower, and open sales keep the numbers that they have.

No number is ever given twice. An N that has been given is refused with
`error: receipts has already given 5001`, and a sequence that counts up to numbers which it has given
passes over them. So a book that repeats an old one's numbers needs a sequence with another name.

### After a run is killed

Run its script again. After `begin`, statements that are already in the sale's record are answered from
it, and aren't run twice. Those answers aren't checked again until the commit, so a row that the sale
doesn't hold may have changed meanwhile. Once an attempt is blocked, as when another run resumes its
sale, its statements get `error: s1 attempt 2 is blocked`.

A script that starts with `resume` is refused any statement that the sale has already run. Statements
outside a sale do run again, so a load's inserts are refused for the keys that are in stock or have been
sold.

### Exit codes

| Code | What it means |
|-|-|
| 0 | All went well |
| 1 | A line was refused, or a sale failed or differed |
| 2 | The script stopped at a line that can't be read or has no newline. Earlier lines stand |
| 3 | The database or the output failed. The last line may or may not have taken effect, and `resume` tells which |

The outcome of a `commit unanswered` doesn't affect the exit code, since the vendor isn't told it.

## Storage

All data is in DATABASE/journal, which only grows and is never compacted. Each line's effect is
synced before its reply is printed. A run reads the whole journal into memory: with two million
vouchers, that took about a second and 700 MB.

Several runs can use one database at once. They take turns by the line, and the one that has waited
longest goes next. A run that's killed, while waiting or in its turn, holds nobody up. They wait by locks
on DATABASE/queue, which is always empty and needs no backup.

A damaged journal is refused, whether bytes were changed, added or lost. The run stops with 3 and
`the journal is damaged at byte N`, and leaves the file alone.

A write that a crash left unfinished is called **torn**, and the next run cuts it off. That run prints
`vend: cut N bytes off the end of the journal` on standard error, and goes on as usual. If you see that,
check the latest sales, because damage that runs to the very end of the file looks like a torn write. A
run that can't print the warning cuts nothing, and stops with 3.

A failed sync leaves the file DATABASE/sync-failed, which stops every run that's under way. The next
run writes the journal out afresh and removes that file, so it needs room for a second copy. If that
file couldn't be left, as when the run was killed just then, a power cut can still lose later sales.

## What's proved

`stet prove` proves these rules for every state of the **engine**, which is the database in memory, and
for every call that doesn't panic. They start from a line that has been parsed, and the next two
sections say what they take on trust.

**Attempts**
- *One commit.* At most one attempt at a sale ever commits, and a sale changes the tables only then.
- *Final outcomes.* A blocked attempt stays blocked, and a committed one stays committed, with the same
  record.
- *Late lines.* A commit that comes after its attempt was blocked, or comes twice, changes nothing. A
  vendor whose attempt is over changes nothing until it says `begin` or `resume`.
- *True reports.* A plain `commit`, a `deliver` or a `rollback` is reported as a success only if it has
  happened.
- *Abandoning.* `abandon` succeeds just if that attempt is open, and then blocks it. Otherwise it changes
  nothing.
- *Resuming.* A `resume` of a sale that's new to the run reaches the engine. When the engine resumes a
  vendor's own sale, it leaves the old attempt either committed or blocked, and its verdict says which.

**Replays and commits**
- *Replaying.* A replay runs the recorded statements in order, with their recorded values, on the current
  tables and holds, each under the changes of those before it.
- *Same answers.* The engine resumes or commits an open sale if every answer is then equal to the
  recorded one, and only then. Otherwise it names the first that isn't, and what that statement gives now.
- *All or nothing.* After a commit, the tables have every change of its replay, and all other rows are as
  they were. A statement outside a sale also takes effect whole or not at all.

**Vouchers**
- *Marks.* A mark is reported as made just if it has been, and it's never undone.
- *One voucher.* A commit removes one row at most from all the marked tables together, whatever the
  sale's statements are and however it was interrupted.
- *Picks.* Each row that a select, an update or a delete finds counts as picked, and stays so. A sale
  commits only if its replay has picked one row at most of the marked tables.
- *Selling.* When a commit removes a row from a marked table, its key is sold, and stays so. Only a commit
  sells a key, and only one that it deletes from a marked table.
- *No restocking.* No line gives a row to a sold key that has none.

**Holds**
- *Taking a hold.* Once a sale's new statement has picked a voucher and is answered, the sale holds that
  voucher. So it does once it resumes with a replay that picked one. Its other answered statements change
  no hold.
- *One holder.* A voucher has one holder at most, which is an open sale, and that sale keeps it for as
  long as it's open.
- *Passing over.* When a sale's select, update or delete is run or replayed, it finds no voucher that
  another sale holds, and a holder is given none but its own.
- *Held rows.* Only its holder's commit changes, adds or removes the row under a held key.
- *Listing.* The list for `sales` has every hold, and only open sales, each with just what it holds.

**Scripts**
- *Recorded answers.* A sale's new statement reaches the engine as it was written, and is recorded with
  the answer that it gave. The vendor is shown that answer.
- *Running again.* A script that's run again is answered from a copy of the record, which is right when
  the vendor connects.
- *Blocked statements.* A connected vendor's statement is refused as blocked just if its attempt is
  blocked, whatever did that.
- *No repeats.* A run that resumes a sale which it didn't begin never runs a statement that it found in
  the record, until it says `begin`. Statements are compared as they're parsed, and without their
  `returning`.
- *Complete commits.* A commit is sent only once the script has got to the end of its copy of the record,
  and has sent again the text of each statement that went unanswered since the run last said `begin`.
  A connected vendor's commit then reaches the engine, unless it's `commit delayed`.

**Sequences**
- *Fresh numbers.* Each `next()` is given a number of its own, which its sequence has never given before,
  however it has been set. That number then counts as given for good.
- *Settings.* The engine accepts `sequence NAME N` just if N is in range and hasn't been given, and N is
  then the next number to be drawn. Setting it uses up no number, and changes no other sequence, no row
  and no sale's record. A refused setting changes nothing, and only a setting takes a sequence back.
- *Counting up.* Each draw counts up to the next number that the sequence hasn't given.

**The journal**
- *Saving.* Every change that a line makes to the engine is in that line's entry in the journal, which is
  written and synced before the reply is printed.
- *Loading.* An engine that was in the same state as the writer, and loads that entry, ends up in exactly
  the writer's state.
- *Cutting.* Before a run cuts off a torn end, it has printed how many bytes that is.

## What's only tested

`stet test --scripts` runs the tests. The proved rules rely on the first four of these.

- **Parsing.** A line becomes the right request, and different spellings of a statement parse alike. A
  line with no newline isn't run, wherever the script was cut off.
- **SQL.** Each statement finds, changes and answers the right rows, in a replay too, as a plain model
  does. That includes reading through a sale's own changes, and the values of `uuid()`, `now()` and
  `:COLUMN`.
- **Replies.** The words of the replies and the exit codes are right.
- **Reading the journal back.** It gives back each synced entry, once and in order, so the rules still
  hold after a restart or in another run. Marks, holds and settings survive too. The tests use simulated
  kills, power cuts, failing disks and racing runs, and real processes that are killed at random.
- **Damage.** A torn end is cut at the right place. Damage before an intact entry is refused, with any
  stretch of bytes changed, added or lost.
- **Turns.** Runs take turns, and a waiting line gets its turn within two slow lines of each other run. A
  run that's killed, or suspended while it waits, doesn't stop the others.
- **A second voucher.** A statement that picks one fails at once and shows no row, and no other statement
  is refused for it. A sale updates no marked row but the one that it picked.
- **Holds.** A sale passes over no voucher but the held ones, a holder sees its own alone, and only a held
  one is refused outside a sale, as in a plain model with four tills. A sale that picked its voucher by
  one statement, and otherwise only inserts keys of its own, can always resume and commit.
- **The list of sales.** It's in order, it has the sales that hold nothing, and `sales VENDOR` leaves the
  others out.
- **Sold keys.** An insert is refused as sold only for a key that is, and a sale can't delete and
  reinsert a sold key that's already back.
- **Sequences.** Each `next()` draws just once and nothing else draws, so no number is wasted. `next()`
  goes on from a setting in every run, and open sales still resume and commit with their numbers.
- **Whole sales.** All of this adds up to one voucher for each sale. A script that's run again from
  `begin` repeats no statement, leaves none out and gets to its commit.
- **Speed.** A batch's inserts don't get slower as it grows, whether it's resumed, run again or has failed.

## What's checked at run time

The journal's checksums are checked as it's read. A run panics if an index or a sum that isn't proved
safe is out of range, if a recorded statement no longer parses, or if an attempt that has sent its
commit is asked to record a statement or send another. It also checks that a voucher is free as a
statement takes the hold, and that lost statements are answered in their order. For an update, *No
restocking* rests on a check of each row that it has found. A forged entry with a good checksum can make
a run panic too, as by creating a table twice.
