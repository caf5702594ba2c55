-- A batch of vouchers, their price, and a table for those that have been sold.
create table stock (serial int primary key, pin text not null)
create table issued (sale text primary key, receipt int not null, pin text not null)
insert into stock values (1, '1111-0417'), (2, '2222-9035'), (3, '3333-5862'), (4, '4444-7120')
vouchers stock
create table prices (item text primary key, price int not null)
insert into prices values ('voucher', 21)

-- Ann's commit arrives, but its reply is lost. She finds the commit, and the voucher that she sold.
ann: begin s1
ann: delete from stock limit 1 returning pin
ann: insert into issued values ('s1', next(receipts), :pin) returning receipt
ann: commit unanswered
ann: resume s1

-- Her next commit is held up. She resumes first, so it's blocked when it does arrive.
ann: begin s2
ann: delete from stock limit 1 returning pin
ann: insert into issued values ('s2', next(receipts), :pin) returning receipt
ann: commit delayed
ann: resume s2
deliver s2 1
ann: commit

-- While she's cut off, her sale holds its voucher, so Bob sells the next one.
ann: begin s3
ann: delete from stock limit 1 returning pin
ann: disconnect
bob: begin s4
bob: delete from stock limit 1 returning pin
bob: insert into issued values ('s4', next(receipts), :pin) returning receipt
bob: commit

-- The owner finds her open sale and gives it up, which frees the voucher.
sales
abandon s3 1
ann: resume s3

-- A price isn't held. It changes while Bob is cut off, so his replay stops there.
bob: begin s5
bob: delete from stock limit 1 returning pin
bob: select price from prices where item = 'voucher'
bob: disconnect
update prices set price = 22
bob: resume s5

select * from issued
