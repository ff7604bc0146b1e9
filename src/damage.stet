import system

// The table's files don't hold what this program wrote.
pub data Damaged { what: Text }

pub Damaged is Shown {
  fn text(self) -> LogLine { "the table is damaged: {system.unquoted_line(@what)}" }
}
