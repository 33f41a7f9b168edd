type Character = Int where 0 <= it <= 2
type Step = join(Character) | leave(Character, place: u8) | confirm

// The model is the host's whiteboard, with a row for each set, including those that are confirmed.
// Each cell has a ticket or is blank.
type Whiteboard { rows: List<List<Int?>> = [], confirmed: Int = 0, tickets: Int = 0 }

// Writes a ticket in the first blank under its character, and returns that row's number.
fn Whiteboard.write(edit self, figure: Int) -> Int {
  if @rows.all(row => row[figure] is not none) { @rows.push([none, none, none]) }
  at = @rows.find_where(row => row[figure] is none) else panic("a row was just added")
  @tickets += 1
  @rows[at][figure] = @tickets
  at + 1
}

fn Whiteboard.rub_out(edit self, figure: Int, from: Int) {
  for at in from..@rows.size {
    @rows[at][figure] = if at + 1 < @rows.size { @rows[at + 1][figure] } else { none }
  }

  @rows.retain(row => row.any(cell => cell is not none))
}

fn expect_same(queue: Queue, board: Whiteboard) {
  open_rows = board.rows[board.confirmed..]
  expect queue.open_sets() == open_rows.size
  expect queue.full_sets() == open_rows.count(row => row.all(cell => cell is not none))
  for at in board.confirmed..board.rows.size {
    row = board.rows[at]
    expect queue.lacking(at + 1) == [0, 1, 2].filter(figure => row[figure] is none)
    for figure in 0..3 { expect queue.claim_in(at + 1, figure)?.ticket == row[figure] }
  }
}

test "the lines put each claim where a whiteboard of sets would" (steps: List<Step>) {
  var queue = empty(3), board = Whiteboard {}
  for step in steps {
    match step {
      :join(figure) => expect queue.join(figure, :studio, 1) == board.write(figure)
      :leave(figure, choice) => {
        if queue.lines[figure].is_empty() { continue }
        place = Int(choice) % queue.lines[figure].size
        queue.leave(figure, place)
        board.rub_out(figure, board.confirmed + place)
      }
      :confirm => {
        row: List<Int?> = board.rows.get(board.confirmed) else [none]
        tickets = queue.confirm().map(claims => claims.map(taken => some(taken.ticket)))
        expect tickets == if row.has(none) { none } else { some(row) }
        if tickets is not none { board.confirmed += 1 }
      }
    }

    expect_same(queue, board)
  }
}

test "with no claims, no set is open and the first one lacks everything" {
  var queue = empty(2)
  expect queue.open_sets() == 0 and queue.full_sets() == 0 and queue.lacking(1) == [0, 1]
  expect queue.confirm() is none
}

test "sets keep their numbers once an earlier one is confirmed" {
  var queue = empty(2)
  expect [0, 0, 0, 1].map(figure => queue.join(figure, :studio, 1)) == [1, 2, 3, 1]
  expect queue.confirm() is not none
  expect queue.claim_in(1, 0) is none and queue.claim_in(3, 0)?.ticket == 3
  expect queue.join(1, :studio, 1) == 2
}
