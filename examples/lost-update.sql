-- Two buyers each see that a seat is free, and take it. The second update waits for the first.
[setup]
create table seats (id int primary key, buyer text);
insert into seats values (1, null);

[session ann]
begin;
select buyer from seats;
update seats set buyer = 'ann';
commit;

[session bo]
begin;
select buyer from seats;
update seats set buyer = 'bo';
commit;
