// Judges from a script's words whether it reaches past its trial's own schema.
import sql
import ./script { Script }

// Statements and objects that belong to the whole database.
const shared_words: [Str] = [
  "analyse", "analyze", "cluster", "concurrently", "reindex", "vacuum",
  "database", "extension", "information_schema", "public", "publication", "role", "schema",
]

// Whether trials that ran side by side might see or wait for each other. A needless true only costs
// time, so words count even in strings, which may hold a function's body.
pub fn shares_the_database(script: Script) -> Bool {
  script.statements().any(step => sql.raw_words(step.sql).any(word => is_shared(word)))
}

fn is_shared(word: Str) -> Bool {
  shared_words.has(word)
    or word.contains("advisory")
    or word.contains("deferrable")
    or (word.starts_with("pg_") and not word.starts_with("pg_sleep"))
}
