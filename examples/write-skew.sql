-- Two doctors each see that both are on call, and go off call.
[setup]
create table doctors (name text primary key, on_call bool);
insert into doctors values ('ann', true), ('bo', true);

[session ann]
begin;
select count(*) from doctors where on_call;
update doctors set on_call = false where name = 'ann';
commit;

[session bo]
begin;
select count(*) from doctors where on_call;
update doctors set on_call = false where name = 'bo';
commit;
