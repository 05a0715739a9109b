// Which side hosts each game of a series.
import ./score { Length, Side }

// The runs of games that the two sides take turns to host. Each is kept as its last game's number.
pub type Runs { ends: List<Int> }

// `first` hosts the first run.
pub data Hosts { first: Side, runs: Runs }

pub fn Runs.of(sizes: [Int], length: Length) -> Runs? {
  claim (result is not none) == (sizes.all(size => size > 0) and sizes.sum() == length)

  var ends = List<Int>(), total = 0
  for size in sizes {
    if not (0 < size <= length - total) { return none }
    total += size
    ends.push(total)
  }

  if total == length { Runs { ends } } else { none }
}

// Returns the host of the game with this number. The first is number 1.
pub fn Hosts.side(self, number: Int) -> Side {
  earlier_runs = @runs.ends.partition_point(end => end < number)
  if earlier_runs % 2 == 0 { @first } else { @first.other() }
}
