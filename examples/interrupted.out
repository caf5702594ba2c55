created stock
created issued
4 rows
stock holds vouchers
created prices
1 row
ann: s1 attempt 1 began
ann: 1 row
  pin='1111-0417'
ann: 1 row
  receipt=1
ann: s1 attempt 1 sent its commit and lost the connection
ann: s1 attempt 1 had committed
  1. delete from stock limit 1 returning pin
     1 row
       pin='1111-0417'
  2. insert into issued values ('s1', next(receipts), :pin) returning receipt
     1 row
       receipt=1
ann: s2 attempt 1 began
ann: 1 row
  pin='2222-9035'
ann: 1 row
  receipt=2
ann: s2 attempt 1 sent its commit and lost the connection
ann: s2 attempt 1 is blocked; 2 answers matched, so attempt 2 goes on
  1. delete from stock limit 1 returning pin
     1 row
       pin='2222-9035'
  2. insert into issued values ('s2', next(receipts), :pin) returning receipt
     1 row
       receipt=2
error: s2 attempt 1 is blocked
ann: s2 attempt 2 committed
ann: s3 attempt 1 began
ann: 1 row
  pin='3333-5862'
ann: disconnected
bob: s4 attempt 1 began
bob: 1 row
  pin='4444-7120'
bob: 1 row
  receipt=3
bob: s4 attempt 1 committed
1 row
  sale='s3' vendor='ann' attempt=1 table='stock' key=3
s3 attempt 1 abandoned
ann: s3 attempt 1 did not commit: it was abandoned
bob: s5 attempt 1 began
bob: 1 row
  pin='3333-5862'
bob: 1 row
  price=21
bob: disconnected
1 row
bob: s5 attempt 1 did not commit: answer 2 differs
  statement: select price from prices where item = 'voucher'
  saw: 1 row
    price=21
  now: 1 row
    price=22
3 rows
  sale='s1' receipt=1 pin='1111-0417'
  sale='s2' receipt=2 pin='2222-9035'
  sale='s4' receipt=3 pin='4444-7120'
