// Judges from a script's words whether it reaches past its trial's own schema.
import sql
import ./script { Script, Step }

// Statements and objects that belong to the whole database.
const shared_words: [Str] = [
  "analyse", "analyze", "cluster", "concurrently", "reindex", "vacuum",
  "database", "extension", "information_schema", "public", "publication", "role", "schema",
]

// Whether trials that ran side by side might see or wait for each other. A needless true only costs
// time, so words count even in strings, which may hold a function's body.
pub fn shares_the_database(script: Script) -> Bool {
  script.statements().any(step => sql.raw_words(step.sql).any(word => is_shared(word)))
}

fn is_shared(word: Str) -> Bool {
  shared_words.has(word)
    or word.contains("advisory")
    or word.contains("deferrable")
    or (word.starts_with("pg_") and not word.starts_with("pg_sleep"))
}

pub data TableName { schema: Text, name: Text }

// Returns one of the tables that the sessions may use: they name it with its schema, or put that on
// their search path. What the setup defines for them counts too, but not what it only copies.
pub fn first_used(script: Script, tables: [TableName]) -> TableName? {
  steps = script.setup.filter(step => defines_code(step))
    + script.sessions.flat_map(session => session.steps())
  phrases = steps.map(step => phrase(step.sql))
  paths = phrases.filter(text => text.contains(" search_path ") or text.contains(" set schema "))
  tables.first_where(table => {
    mentions(phrases, "{table.schema}.{table.name}")
      or (mentions(paths, table.schema) and mentions(phrases, table.name))
  })
}

fn defines_code(step: Step) -> Bool {
  words = sql.words(step.sql)
  words.any(word => word is "function" | "procedure" | "rule" | "view")
    and words is not ["create", "materialized", ..]
}

// The words and dots of `text` with spaces around them, so that quotes and capitals don't matter.
fn phrase(text: Str) -> Text {
  " {text.split('.').map(part => sql.raw_words(part).join(" ")).join(" . ")} "
}

fn mentions(phrases: [Text], name: Str) -> Bool {
  wanted = phrase(name)
  phrases.any(text => text.contains(wanted))
}
