-- Two transfers lock the same accounts in opposite orders, and the engine has to abort one.
[setup]
create table accounts (id int primary key, balance int);
insert into accounts values (1, 100), (2, 100);

[session ann]
begin;
update accounts set balance = balance - 10 where id = 1;
update accounts set balance = balance + 10 where id = 2;
commit;

[session bo]
begin;
update accounts set balance = balance - 25 where id = 2;
update accounts set balance = balance + 25 where id = 1;
commit;
