// The storm comes from the west, and moves on by one column after every `pace` passes.
import ./plot { Plot }

pub type Pace = Int where it >= 1

pub data Storm { pace: Pace }

// How many columns are under rain once this many passes are done.
pub fn Storm.front(self, passes_done: Int) -> Int { passes_done / @pace }

// Whether the rain is on any of this plot once this many passes are done.
pub fn Storm.catches(self, plot: Plot, passes_done: Int) -> Bool {
  not plot.is_empty() and plot.left < @front(passes_done)
}

// The last pass, counting from 1, that finds this column dry.
pub fn Storm.deadline(self, column: Int) -> Int {
  require column >= 0
  claim @front(result - 1) == column and @front(result) == column + 1

  (column + 1) * @pace
}

expect [0, 2, 3, 5, 6].map(done => Storm { pace: 3 }.front(done)) == [0, 0, 1, 1, 2]
