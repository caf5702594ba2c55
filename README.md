# vend

A storage engine for sales that get interrupted. It records each statement of a sale with the answer
that the vendor saw. When the vendor reconnects, it either finds the sale's commit, or blocks the old
attempt for good and replays it on the current data. The sale goes on if every answer is the same.
Otherwise the vendor is shown the first one that differs.

## Running it

`stet build` writes the program to tmp/main.

    tmp/main DATABASE [SCRIPT]

DATABASE is a folder, which is created if it's missing. With no SCRIPT, it answers standard input a
line at a time. Several runs can use one database at once. They take turns by the line, and the one
that has waited longest goes next. A run that's killed, while waiting or in its turn, holds nobody up.

This run ends in the middle of a sale:

    tmp/main tmp/shop <<'END'
    create table stock (serial int primary key, pin text not null)
    create table issued (sale text primary key, receipt int, pin text)
    insert into stock values (1, '1111'), (2, '2222')
    vouchers stock
    ann: begin s1
    ann: delete from stock limit 1 returning pin
    END

And this one finishes it:

    tmp/main tmp/shop <<'END'
    ann: resume s1
    ann: insert into issued values ('s1', next(receipts), :pin) returning receipt
    ann: commit
    END

It prints:

    ann: s1 attempt 1 is blocked; 1 answer matched, so attempt 2 goes on
      1. delete from stock limit 1 returning pin
         1 row
           pin='1111'
    ann: 1 row
      receipt=1
    ann: s1 attempt 2 committed

`tmp/main tmp/demo examples/interrupted.vend` shows a lost reply, a delayed commit, a hold, an
abandoned sale and a replay that differs over a price.

## Scripts

Each line is one of these, and `--` starts a comment. `ann` stands for any vendor.
**Every line needs its newline,** since one without may have been cut off. Such a last line isn't run,
and stops the script with `line N: it has no newline`, unless it's blank or only a comment.

| Line | What it does |
|-|-|
| `ann: begin SALE` | Begins a sale, or begins again one that ended without committing. Any other is resumed |
| `ann: STATEMENT` | Runs a statement in the sale. If it fails, the attempt ends |
| `ann: commit`, `ann: rollback` | Ends the sale |
| `ann: disconnect` | Loses the connection, as the end of a run does |
| `ann: commit unanswered` | The commit arrives, but the connection is lost before its reply |
| `ann: commit delayed` | The connection is lost, and the commit is held up in the network |
| `deliver SALE ATTEMPT` | That attempt's delayed commit arrives, in this run or a later one |
| `ann: resume SALE` | Reconnects, and finds the commit or replays the sale |
| `sales`, `sales VENDOR` | Lists the open sales, or that vendor's, by when they last answered `began` |
| `abandon SALE ATTEMPT` | Ends that open attempt, even if its vendor is connected or its commit is delayed |
| `STATEMENT` | Runs a statement outside any sale, and commits it at once |
| `vouchers TABLE` | Marks a table as holding vouchers, for good |
| `sequence NAME N` | Makes N the next number of that sequence, whether it's new or in use |

No vendor's name goes before `sales`, `abandon`, `vouchers` or `sequence`.

**Mark each table that holds vouchers.** A sale may pick one row at most from all the marked tables
together. A select, update or delete picks the rows that its `where` and `limit` leave, whatever it
returns. `count(*)` and inserts pick nothing, and the same row may be picked again. A statement that
would pick a second row fails with `a sale can take only one voucher`, in a replay or a commit too.
Statements outside a sale aren't limited. **An unmarked table has no such protection:** a till that
resumes its sale and asks again can be shown a second PIN, and both leave the stock.

**A sale holds the voucher that it picks,** by its table and key, from that statement's answer until
the sale commits or ends without committing. Disconnections, resumes, delayed commits and restarts
don't free it. A sale that picked before the mark, or under a version without holds, holds nothing
until a successful resume or a new statement picks a voucher.

- Another sale's select, update or delete passes over held vouchers before its `limit` applies, and
  so may find 0 rows. `count(*)` still counts them, and an insert can't reuse their keys.
- If the holder's `where` fits its voucher, it sees that one alone. If it doesn't, or the sale has
  deleted it, finding any free one fails with `a sale can take only one voucher`.
- Both rules apply to a replay or a commit from its first statement.
- Outside a sale, a select sees held vouchers. An update or delete that picks one changes nothing, and
  answers `error: SALE holds TABLE KEY` for the first.

**Holds never expire.** `sales` shows each sale that hasn't committed or ended, with nulls if it holds
nothing:

    2 rows
      sale='s1' vendor='ann' attempt=2 table='stock' key=1
      sale='s7' vendor='bob' attempt=1 table=null key=null

`abandon s1 2` then frees that voucher and blocks the attempt, and the sale may be begun again. It's
refused for an attempt that has committed, is blocked or hasn't begun.

**Hand a voucher over only once its sale has committed.** A commit replays the sale too, and anything
else that it saw, such as a price, may have changed. If the sale ends or is abandoned, the next one is
shown the same PIN. In an unmarked table nothing is held, so two open sales can be shown the same row,
and only the first of them to commit gets it.

**A sold key can't be inserted again.** A sale that deletes a row, and commits without putting it back,
has sold that key if the table is marked at that moment. Inserting it into that table then fails as a
duplicate key does, in a sale or a replay too, but with `stock has already sold the key 1`. Nothing else
makes a key sold: not an update, a rollback or a delete outside a sale. Sales in older databases count,
and rows that are already back stay. **This goes by key, so a PIN under a new key isn't caught,** as
when a load takes its keys from `next()` or `uuid()`.

**To start a new receipt book,** send `sequence receipts 5001`, which answers `receipts goes on from
5001`. N is from 1 to 1000000000000. The latest setting stands, even if it's lower, and open sales keep
the numbers that they have. But **no number is ever given twice:** an N that has been given is refused
with `error: receipts has already given 5001`, and a sequence that counts up to numbers which it has
given passes over them. A book that repeats an old one's numbers needs a sequence with another name.

**If a run is killed, run its script again.** After `begin`, statements that are already in the
sale's record are answered from it, and aren't run twice. But once an attempt is blocked, as when another
run resumes its sale, its statements get `error: s1 attempt 2 is blocked`. A script that starts with `resume` is refused
any statement that the sale has already run. Statements outside a sale do run again, so a load's inserts
are refused for the keys that are in stock or have been sold.

The exit code is 0 if all went well, and 1 if a line was refused or a sale failed or differed. The
script stops with 2 at a line that can't be read or has no newline, and earlier lines stand. It stops
with 3 if the database or the output fails. After a 3, the last line may or may not have taken effect,
and `resume` tells which. The outcome of a `commit unanswered` doesn't affect the exit code, since
the vendor isn't told it.

### Statements

    create table NAME (COLUMN int|text [primary key] [not null], ...)    -- outside a sale
    insert into TABLE [(COLUMN, ...)] values (VALUE, ...), ... [returning OUTPUTS]
    select OUTPUTS [from TABLE ROWS]
    select count(*) from TABLE [where ...]
    update TABLE set COLUMN = VALUE, ... ROWS [returning OUTPUTS]
    delete from TABLE ROWS [returning OUTPUTS]

- ROWS is `[where TEST and ...] [order by COLUMN [desc], ...] [limit N]`. Rows that aren't otherwise
  ordered come in the order of their keys.
- A TEST compares two values by `= <> < <= > >=`, or is `VALUE is [not] null`.
- OUTPUTS is a list of `*`, `COLUMN` and `VALUE as NAME`.
- A VALUE is a column, an integer, `'text'`, `null`, one of those below, or several joined by `+`
  and `-`. A replay keeps the values that these had the first time.
  - `next(NAME)` is the next number of a sequence, from 1 unless it has been set.
  - `uuid()` is a random id, and `now()` is the milliseconds since 1970.
  - `:COLUMN` is that column of the sale's latest answer that has it. The statement fails unless that
    answer had exactly one row, so a sale that finds no voucher stops there.

## Storage

All data is in DATABASE/journal, which only grows and is never compacted. Each line's effect is
synced before its reply is printed. A run reads the whole journal into memory: with two million
vouchers, that took about a second and 700 MB. A torn write is cut off. Damage is refused, whether
bytes were changed, added or lost: the run stops with 3 and `the journal is damaged at byte N`, and
leaves the file alone. But damage that runs to the very end of the file looks like a torn write, so the
sales in it are forgotten.

Runs wait for their turns by locks on DATABASE/queue, which is always empty and needs no backup.

A run that cuts the journal prints `vend: cut N bytes off the end of the journal` on standard error,
and goes on as usual. **If you see that, check the latest sales,** since a PIN that was sold may be
back in stock. A run that can't print it cuts nothing, and stops with 3. A file that has lost whole
records from its end and nothing more gives no such sign.

A failed sync leaves the file DATABASE/sync-failed, which stops every run that's under way. The next
run writes the journal out afresh and removes that file, so it needs room for a second copy. If that
file couldn't be left, as when the run was killed just then, a power cut can still lose later sales.

## What's proved

These rules are proved for every state of the engine, which is the database in memory, and for calls
that don't panic. Three jobs that they all rely on are mostly only tested: turning a line into the
right request, working out what its SQL finds, and wording the reply. That a rule still holds after a
restart, or in another run, rests on reading the journal back, which is only tested too.

A sale's *record* is its statements so far, with their generated values and their answers.

**Attempts**
- At most one attempt at a sale ever commits, and a sale changes the tables only at that moment.
- A blocked attempt stays blocked, and a committed one stays committed, with the same record.
- A commit that comes after its attempt was blocked, or comes twice, changes nothing. Nor does any
  line from a vendor whose attempt is over, except `begin` and `resume`.
- A plain `commit`, a `deliver` or a `rollback` is reported as a success only if it has happened.
- `abandon` succeeds just if that attempt is open, and then blocks it. Otherwise it changes nothing.
- When the engine resumes your sale, it leaves the old attempt either committed or blocked, and its
  verdict says which.

**Replays and commits**
- A replay runs the recorded statements in order, with their recorded values, on the current tables
  and holds, each under the changes of those before it. What a statement does there is only tested.
- The engine resumes or commits an open sale if every answer is then equal to the recorded one, and
  only then. Otherwise it names the first that isn't, and what that statement gives now.
- After a commit, the tables have every change of its replay, and all other rows are as they were. A
  statement outside a sale also takes effect whole or not at all.

**Vouchers**
- A mark is reported as made just if it has been, and is never undone.
- A commit removes one row at most from all the marked tables together, whatever the sale's statements
  are and however it was interrupted.
- Each row that a select, an update or a delete finds counts as picked, and stays so. A sale commits
  only if its replay has picked one row at most of the marked tables. Which rows a statement finds is
  only tested.
- When a commit removes a row from a marked table, its key is sold, and stays so. Only a commit sells a
  key, and only one that it deletes from a marked table.
- No line gives a row to a sold key that has none. That an insert is refused as sold only for such a
  key, and that a sale can't delete and reinsert one that's already back, are only tested.

**Holds**
- Once a sale's new statement has picked a voucher and is answered, the sale holds that voucher. So it
  does once it resumes with a replay that picked one. Its other answered statements change no hold.
- A voucher has one holder at most, which is an open sale, and it keeps it for as long as it's open.
- When a sale's select, update or delete is run or replayed, it finds no voucher that another sale
  holds, and a holder is given none but its own. Answers from the record aren't covered: see Scripts.
- No line changes, adds or removes the row under a held key, except its holder's commit.
- The list for `sales` has every hold, and only open sales, each with just what it holds. Its order,
  that it has the sales which hold nothing, and that `sales VENDOR` leaves others out, are only tested.

**Scripts**
- A run that resumes a sale which it didn't begin never runs a statement that it found in the record,
  until it says `begin`. Statements are compared as they're parsed, and without their `returning`. That
  different spellings parse alike is only tested.
- A sale's new statement is recorded with the answer that it gave, and the vendor is shown that answer.
- A connected vendor's statement is refused as blocked just if its attempt is blocked, whatever did that.
- A script that's run again is otherwise answered from a copy of the record, which is right when the
  vendor connects. Those answers aren't checked again until the commit, so a row that the sale doesn't
  hold may have changed meanwhile.
- A commit is sent only once the script has got to the end of that copy, and has sent again each
  statement that went unanswered since the run last said `begin`. Two with the same text count as one.

**Sequences**
- Each `next()` is given a number of its own, which its sequence has never given before, however it
  has been set. That number then counts as given for good.
- The engine accepts `sequence NAME N` just if N is in range and hasn't been given, and N is then the
  next number to be drawn. Setting it uses up no number, and changes no other sequence, no row and no
  sale's record. A refused setting changes nothing, and only a setting takes a sequence back.
- Each draw counts up to the next number that the sequence hasn't given. That no number is wasted,
  because each `next()` draws just once and nothing else draws, is only tested.

**The journal**
- Every change that a line makes to the engine is in that line's record. The record is written and
  synced before the reply is printed.
- An engine that was in the same state as the writer, and loads that record, ends up in exactly the
  writer's state. Getting the records back from the file is only tested.
- Before a run cuts off a torn end, it has printed how many bytes that is. Finding where the torn end
  starts is only tested.

## What's only tested

- How a line is parsed, and what each statement does and answers, against a plain model. That includes
  reading rows through a sale's own changes, and the values of `uuid()`, `now()` and `:COLUMN`.
- That the journal gives back each synced record, once and in order, and that runs take turns. It's
  tested under simulated kills, power cuts, failing disks and racing runs, and with real processes
  that are killed at random.
- That a waiting line gets its turn within two slow lines of each other run, and that a run which is
  killed, or suspended while it waits, doesn't stop the others.
- That damage before an intact record is refused, with any stretch of bytes changed, added or lost.
- That a statement which picks a second voucher fails at once and shows no row, that no other is
  refused for it, and that a sale updates no marked row but the one that it picked.
- That a sale which picked its voucher by one statement, and otherwise only inserts keys of its own,
  can always resume and commit, whatever the others send.
- That a sale passes over held vouchers and no others, that a holder sees its own alone, and that only
  a held one is refused outside a sale, against a plain model with four tills. That a hold survives
  kills and power cuts.
- That `next()` goes on from a setting in every run, and that open sales still resume and commit with
  their numbers, against a plain model with four runs. That a setting survives kills and power cuts.
- That all of this adds up to one voucher for each sale, and that a script which is run again from
  `begin` repeats no statement, leaves none out and gets to its commit.
- That a line with no newline isn't run, with a script that's cut off at every byte.
- That a batch's inserts don't get slower as it grows, whether it's resumed, run again or has failed.
- The words of the replies, and the exit codes.

## What's checked at run time

The journal's checksums are checked as it's read. A run panics if an index or a sum that isn't proved
safe is out of range, if a recorded statement no longer parses, or if an attempt that has sent its
commit is asked to record a statement or send another. It also checks that a voucher is free as a
statement takes the hold, and that lost statements are answered in their order. A forged record with a
good checksum can make it panic too, as by creating a table twice.
