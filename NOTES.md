# Notes

## Open questions about the spec
- **Does a replay keep generated values, or make new ones?** It keeps them, and still compares
  every answer. With new ones, no sale that read the clock or took a receipt number could resume.
- **May a sale be tried again after an answer differed?** Yes, from the start and under the same
  name, since the name is what keeps it from committing twice. Its old attempts stay blocked.
- **Does the engine know what a voucher is?** No. It stores tables, and sees to it that a sale's
  statements take effect at most once. A script that asks for two vouchers in one sale gets two,
  unless the table of issued vouchers has the sale as its key.

## Rules that must always hold
1. One sale never issues two vouchers, however often it is interrupted.
2. Once an attempt is declared uncommitted, nothing revives it: not a delayed commit message, and
   not a restart.
3. A replay continues only if every earlier answer is identical, including row order and generated
   values. Otherwise I'm told the first one that differs.
4. If I'm told that a sale committed, it stays committed, even if the power fails.
5. A sale takes effect whole or not at all, and nobody sees its changes before it commits.
6. Two vendors never sell the same voucher: a sale commits only if what it saw is still true.
7. A sequence never gives the same number twice.
