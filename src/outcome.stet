// What an engine answers, and what a whole trial comes to.

// A cell is none if it's null. Lists of rows are kept sorted, since an engine's own order depends
// on where it happened to store them.
pub type Row = List<Text?>

// A tag says what was done, as in "UPDATE 2". A code is an SQLSTATE.
pub type Reply = done(tag: Text, rows: List<Row>) | error(code: Text, message: Text)

pub data Table { name: Text, rows: List<Row> }

// `replies[session][step]` is what that step returned, and `tables` has the final rows.
pub data Outcome { replies: List<List<Reply>>, tables: List<Table> }

// The engine couldn't be reached or understood. A statement that it refuses gets a Reply instead.
pub data EngineError { message: Text }
