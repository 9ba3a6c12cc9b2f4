// How the commands' tests read the tables that are printed.
import server/scenarios { CommandResult }

// What a command printed, taken apart at its tabs.
pub type Table { pub readonly heading: List<Text>, cells: List<List<Text>> }

// The command has to have succeeded, with a cell in every column of each row.
pub fn Table.new(result: CommandResult) -> Table {
  expect result.exit_code == 0 and result.stderr == ""
  lines = result.stdout.lines().map(line => line.split('\t').map(cell => "{cell}"))
  expect lines.all(cells => cells.size == lines[0].size)
  Table { heading: lines[0], cells: lines[1..] }
}

// Returns each row with a space between its cells. `columns` may name just some, as in "model
// exact".
pub fn Table.rows(self, columns: Str? = none) -> List<Text> {
  names = columns else return @cells.map(cells => cells.join(" "))
  positions = names.words().map(name => @heading.find(name) else panic("there's no such column"))
  @cells.map(cells => positions.map(at => cells[at]).join(" "))
}

pub fn Table.draws(self) -> List<Int> {
  @rows("draws").map(draws => draws.to_int() else panic("the draws are a number"))
}

// The columns of `list` and `top`, without the rounded weight.
pub const exact_columns = "model exact choices"
