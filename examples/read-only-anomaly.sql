-- Any two of these are safe together. But an audit can see a deposit while a withdrawal that missed
-- it, and so charges an overdraft fee of 1, has yet to commit.
[setup]
create table accounts (name text primary key, balance int);
insert into accounts values ('checking', 0), ('savings', 0);

[session withdraw]
begin;
update accounts set balance = balance - 10 - ((select sum(balance) from accounts) < 10)::int
  where name = 'checking';
commit;

[session deposit]
update accounts set balance = balance + 20 where name = 'savings';

[session audit]
select name, balance from accounts;
