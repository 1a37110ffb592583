// Chooses among the shortest diffs of a file, by the rule for ties in README.md.
//
// A diff is a path through a table that has a row for each old line and a column for each new one.
// The search works back from the end, and only keeps the cells that are on a shortest path.
import ./distances { Distances, measure }
import ./runs { Run }

// The choice has to be exact for 500 changed lines. Replacing one takes two edits.
const max_edits = 1000

// A row has one cell, or if its line is tied, up to one more for each edit. This many more are
// enough for 10,000 tied lines, or for 100,000 with 100 of them replaced.
const max_extra_cells = 11_000_000

// A cost holds four counts, as the digits of a number in base max_edits + 1, so that one comparison
// ranks two routes by the whole rule. No digit carries, since a shortest diff pays each of these at
// most max_edits times. Of equally short diffs, the one with the most paired lines has the fewest
// left over.
const off_border_cost = 1
const leftover_cost = off_border_cost * (max_edits + 1)
const crossing_cost = leftover_cost * (max_edits + 1)
const edit_cost = crossing_cost * (max_edits + 1)

// The cheapest way from a cell to the end of the file, and where its current run ends.
type Route { cost: Int, old_end: Int, new_end: Int }

const no_route = Route { cost: edit_cost * (max_edits + 1), old_end: 0, new_end: 0 }

// A run pairs its lines first, and then adds or deletes the rest. What it costs to go on from a
// cell depends on how the path came there.
type Cell {
  between_runs: Route = no_route,
  pairing_evenly: Route = no_route,  // This run will have no lines left over.
  pairing_unevenly: Route = no_route,
  adding: Route = no_route,
  deleting: Route = no_route,
}

const no_cell = Cell {}

// The cells go from the last column toward the first.
type Row { last_column: Int, cells: List<Cell> = [] }

type Search {
  before: [Int],
  after: [Int],
  borders: [Bool],
  distances: Distances,
  // The run to take at a cell, if not to keep the next line.
  runs: Map<(Int, Int), Run> = Map(),
}

// Returns none if there are too many changes or ties to search. borders[n] says whether there's one
// below the first n old lines.
pub fn exact_runs(before: [Str], after: [Str], borders: [Bool]) -> List<Run>? {
  require borders.size == before.size + 1

  // Lines are compared many times, and numbers are quicker to compare.
  distinct = Set.of(before)
  old_numbers = before.map(line => distinct.position(line) else panic("the set has each old line"))
  new_numbers = after.map(line => distinct.position(line) else distinct.size)
  distances = try measure(old_numbers, new_numbers, max_edits)

  var search = Search { before: old_numbers, after: new_numbers, borders, distances }
  var below = Row { last_column: after.size }
  var row = Row { last_column: after.size }
  var extra_cells = 0
  for old_at in reverse 0..=before.size {
    search.fill(edit row, old_at, below)
    extra_cells += row.cells.size - 1
    if extra_cells > max_extra_cells { return none }
    swap(edit row, edit below)
  }

  search.chosen_runs()
}

// Makes `row` the cells for an old line that are on a shortest path, given those for the next line.
fn Search.fill(edit self, edit row: Row, old_at: Int, below: Row) {
  // A path never goes left, so none leads to the row below from past its last column.
  row.cells.clear()
  row.last_column = below.last_column

  for new_at in reverse 0..=below.last_column {
    cell = @cell_at(old_at, new_at, row, below)
    if @is_on_shortest_path(old_at, new_at, cell) {
      @record_run(old_at, new_at, cell.between_runs)
      row.cells.push(cell)
    } else if new_at < below.first_column() {
      break  // From further left, a path could only reach the row below through this cell.
    } else {
      row.skip_column()  // One further left may still lead straight to the row below.
    }
  }

  row.trim()
}

// Whether the cell can be reached from the top of the file, in the edits that its route leaves.
fn Search.is_on_shortest_path(self, old_at: Int, new_at: Int, cell: Cell) -> Bool {
  @distances.is_within(old_at, new_at, @distances.total() - cell.between_runs.edits())
}

fn Search.cell_at(self, old_at: Int, new_at: Int, row: Row, below: Row) -> Cell {
  diagonal = below.cell(new_at + 1)
  is_end = old_at == @before.size and new_at == @after.size
  rest = if is_end {
    0
  } else if @is_match(old_at, new_at) {
    diagonal.between_runs.cost
  } else {
    no_route.cost
  }

  keep = Route { cost: rest, old_end: old_at, new_end: new_at }

  is_border = @borders[old_at]
  pair_evenly = diagonal.pairing_evenly.plus(2 * edit_cost)
  pair_unevenly = diagonal.pairing_unevenly.plus(2 * edit_cost)
  add = row.cell(new_at + 1).adding
    .plus(edit_cost + leftover_cost + if is_border { 0 } else { off_border_cost })
  delete = below.cell(new_at).deleting.plus(edit_cost + leftover_cost)

  // An uneven run that already has an old line pays to take one from past a border.
  take_old_line = cheaper(pair_unevenly, delete)
  crossing = if is_border { crossing_cost } else { 0 }
  Cell {
    between_runs: cheaper(cheaper(keep, pair_evenly), cheaper(take_old_line, add)),
    pairing_evenly: cheaper(keep, pair_evenly),
    pairing_unevenly: cheaper(take_old_line.plus(crossing), add),
    adding: cheaper(keep, add),
    deleting: cheaper(keep, delete.plus(crossing)),
  }
}

// A run can only begin at the top of the file, or below a line that's kept.
fn Search.record_run(edit self, old_start: Int, new_start: Int, route: Route) {
  (old_size, new_size) = (route.old_end - old_start, route.new_end - new_start)
  if old_size == 0 and new_size == 0 { return }
  if (old_start == 0 and new_start == 0) or @is_match(old_start - 1, new_start - 1) {
    @runs[(old_start, new_start)] = Run { old_start, old_size, new_start, new_size }
  }
}

fn Search.chosen_runs(self) -> List<Run> {
  var runs = List<Run>(), old_at = 0, new_at = 0
  while old_at <= @before.size {
    if @runs.get((old_at, new_at)) is some(run) {
      runs.push(run)
      old_at += run.old_size
      new_at += run.new_size
    }

    old_at += 1
    new_at += 1
  }

  runs
}

fn Search.is_match(self, old_at: Int, new_at: Int) -> Bool {
  @before.get(old_at) is some(line) and @after.get(new_at) == line
}

fn Row.cell(self, column: Int) -> read Cell { @cells.get(@last_column - column) else no_cell }

fn Row.first_column(self) -> Int { @last_column + 1 - @cells.size }

// Until the row has a cell, it just begins further left. After that, it has a gap.
fn Row.skip_column(edit self) {
  if @cells.is_empty() { @last_column -= 1 } else { @cells.push(no_cell) }
}

// Drops a gap that has no cell to its left.
fn Row.trim(edit self) {
  while @cells.last()?.between_runs == no_route { _ = @cells.pop() }
}

// Returns how many lines the route adds or removes, which is its cost's leading digit.
fn Route.edits(self) -> Int { @cost / edit_cost }

fn Route.plus(self, cost: Int) -> Route { Route { ..self, cost: @cost + cost } }

// The first wins a tie. So where the rule leaves a choice, a line is kept, and the run comes later.
fn cheaper(first: Route, second: Route) -> Route {
  if second.cost < first.cost { second } else { first }
}
