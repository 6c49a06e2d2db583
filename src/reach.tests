import ./script { parse }

fn is_shared_step(step: Str) -> Bool { shares_the_database(parse("[session a]\n{step}")) }

test is_shared_step {
  "update t set n = 1 where id = 2"           => false
  "select pg_sleep(1), published from t"      => false
  "create index on t (n)"                     => false
  "VACUUM FULL"                               => true
  "cluster"                                   => true
  "reindex table concurrently t"              => true
  "alter role current_user set a.b = 1"       => true
  "do $$ begin perform from pg_locks; end $$" => true
}
