// The claims that are waiting for one listing's figures. Each character has a line, and is known
// here by its position in the set. A claim's set isn't saved, since it follows from its place: the
// first claim in each line is in the next set to be confirmed, the second in the one after, and so
// on.
import ../share/money { Price }
import ./promises

pub type Taker = viewer(id: Text) | studio

pub type Part = tied | partner

// What makes a claim one half of a pair: which half it is, and how to find the other.
pub data Pair { part: Part, other_figure: Int, other_ticket: Int }

// A listing's tickets count up as the server receives its claims.
pub data Claim { ticket: Int, taker: Taker, price: Price, pair: Pair? = none }

pub fn Claim.is_other_half_of(self, half: Claim) -> Bool {
  half.pair?.other_ticket == @ticket and half.taker == @taker
}

// `confirmed` is how many sets have left the lines.
pub data Queue { lines: List<List<Claim>>, confirmed: Int = 0, next_ticket: Int = 1 }
  where every line in lines { is_in_order(line, next_ticket) }

fn is_in_order(line: [Claim], next_ticket: Int) -> Bool {
  every place, waiting in line {
    waiting.ticket < next_ticket and (place == 0 or line[place - 1].ticket < waiting.ticket)
  }
}

// So no two claims in a line have the same ticket.
pub proof fn tickets_rise(queue: Queue) {
  claim every line in queue.lines {
    every later, waiting in line {
      every earlier in 0..later { line[earlier].ticket < waiting.ticket }
    }
  }
}

pub fn empty(figure_count: Size) -> Queue {
  Queue { lines: List.filled(figure_count, List<Claim>()) }
}

// ## Where things stand

// Sets are numbered from 1, and places in a line from 0.
pub fn Queue.set_at(self, place: Int) -> Int { @confirmed + place + 1 }

pub fn Queue.next_to_confirm(self) -> Int { @set_at(0) }

// The set that a new claim on this figure would fall into.
pub fn Queue.set_for_new_claim(self, figure: Int) -> Int { @set_at(@lines[figure].size) }

// Returns none if the figure has no taker in that set, or the set has been confirmed.
pub fn Queue.claim_in(self, set: Int, figure: Int) -> Claim? {
  @lines[figure].get(set - @next_to_confirm())
}

// The figures that have no taker in a set that isn't confirmed yet.
pub fn Queue.lacking(self, set: Int) -> List<Int> {
  claim every figure in 0..@lines.size {
    result.has(figure) == (@confirmed + @lines[figure].size < set)
  }

  claim result == promises.gaps_in(self, set)

  var figures = List<Int>()
  for figure, line in @lines {
    if @set_at(line.size) <= set { figures.push(figure) }
  }

  figures
}

// How many sets have a claim in them and aren't confirmed.
pub fn Queue.open_sets(self) -> Int {
  claim every place: Size {
    (place < result) == any line in @lines { place < line.size }
  }

  @lines.map(line => line.size).max() else 0
}

// How many of those have a taker for every figure.
pub fn Queue.full_sets(self) -> Int {
  claim if @lines.size > 0 {
    every place: Size {
      (place < result) == every line in @lines { place < line.size }
    }
  }

  @lines.map(line => line.size).min() else 0
}

pub fn Queue.is_unused(self) -> Bool {
  @confirmed == 0 and @next_ticket == 1 and @lines.all(line => line.is_empty())
}

// Whether every claim is in one of the first `stock` sets.
pub fn Queue.fits_in(self, stock: Int) -> Bool {
  @lines.all(line => @confirmed + line.size <= stock)
}

// Returns the figure that a waiting claim is on, and its place in that line.
pub fn Queue.find(self, ticket: Int) -> (Int, Int)? {
  claim match result {
    some((figure, place)) => @lines.get(figure)?.get(place)?.ticket == ticket
    none => every line in @lines {
      every waiting in line { waiting.ticket != ticket }
    }
  }

  for figure, line in @lines {
    if line.find_where(waiting => waiting.ticket == ticket) is some(place) {
      return (figure, place)
    }
  }

  none
}

// Returns the place in its line of a pair's other half, if that's waiting.
pub fn Queue.place_of_other(self, pair: Pair) -> Int? {
  @lines[pair.other_figure].find_where(waiting => waiting.ticket == pair.other_ticket)
}

// Returns the figure and the place of this claim's other half, if it has one that's waiting.
pub fn Queue.find_other_half(self, figure: Int, half: Claim) -> (Int, Int)? {
  pair = try half.pair
  place = try @place_of_other(pair)
  if pair.other_figure == figure
      or not @lines[pair.other_figure][place].points_back_to(figure, half) {
    panic("a pair's halves are claimed together, in different lines")
  }

  (pair.other_figure, place)
}

fn Claim.points_back_to(self, figure: Int, half: Claim) -> Bool {
  pair = @pair else return false
  @taker == half.taker and pair.other_figure == figure and pair.other_ticket == half.ticket
}

// ## Changes

// Puts a claim at the back of the figure's line, and returns the set that it falls into.
pub fn Queue.join(edit self, figure: Int, taker: Taker, price: Price, pair: Pair? = none) -> Int {
  claim @lines[figure]
    == old @lines[figure] + [Claim { ticket: old @next_ticket, taker, price, pair }]
  claim result == @confirmed + @lines[figure].size
  claim @only_line_changed(old self, figure)

  // Nobody loses their set to a newcomer.
  claim every place, earlier in old @lines[figure] { @lines[figure][place] == earlier }

  set = @set_for_new_claim(figure)
  ticket = @next_ticket
  @next_ticket += 1
  @lines[figure].push(Claim { ticket, taker, price, pair })
  set
}

// Puts a new partner for the tied claim at `place` at the back of the figure's line, and returns
// the set that it falls into.
pub fn Queue.join_as_partner(
  edit self,
  figure: Int,
  price: Price,
  tied_figure: Int,
  place: Int,
) -> Int {
  tied = copy @lines[tied_figure][place]
  @lines[tied_figure][place].pair = Pair {
    part: :tied,
    other_figure: figure,
    other_ticket: @next_ticket,
  }

  as_partner = Pair { part: :partner, other_figure: tied_figure, other_ticket: tied.ticket }
  @join(figure, tied.taker, price, as_partner)
}

pub fn Queue.leave(edit self, figure: Int, place: Int) {
  // Earlier claims stay where they are, and each later one moves forward by one set.
  claim @lines[figure] == (old @lines[figure])[..place] + (old @lines[figure])[place + 1..]
  claim @only_line_changed(old self, figure)

  // No other claim in the line had its ticket.
  claim every waiting in @lines[figure] { waiting.ticket != (old @lines[figure])[place].ticket }

  proof tickets_rise(self)
  _ = @lines[figure].remove(place)
}

// Takes the first claim from each line, and returns those. If a figure has no taker, this returns
// none and changes nothing.
pub fn Queue.confirm(edit self) -> List<Claim>? {
  claim (result is not none) == (every line in old @lines { line.size > 0 })
  claim if result is some(claims) {
    claims.size == @lines.size
      and @confirmed == old @confirmed + 1
      and every figure, line in old @lines {
        claims[figure] == line[0] and @lines[figure] == line[1..]
      }
  } else {
    self == old self
  }

  // The claims that are left stay in the sets that their viewers were told.
  claim every figure, line in @lines {
    every place, waiting in line {
      (old @lines[figure])[@confirmed + place - old @confirmed] == waiting
    }
  }

  if @lines.any(line => line.is_empty()) { return none }
  firsts = @lines.map(line => copy line[0])
  @lines = @lines.map(line => line[1..].list())
  @confirmed += 1
  firsts
}

// Empties every line.
pub fn Queue.clear(edit self) { @lines = List.filled(@lines.size, List<Claim>()) }

spec fn Queue.only_line_changed(self, before: Queue, figure: Int) -> Bool {
  @confirmed == before.confirmed
    and @lines.size == before.lines.size
    and every other, line in before.lines { other == figure or @lines[other] == line }
}
