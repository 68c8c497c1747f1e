// Ways to sort the sample and Derreen, each named for its mark. A grouping lists the numbers of
// each person's entries, in the board's order.
import ../sample

// ## The sample, whose lives have 22 pairs between them

pub const sample_100: List<List<Int>> = [
  [1, 5, 7, 12, 15],
  [2, 9, 13],
  [3],
  [4, 6, 11, 16],
  [8, 10, 14],
]

// This makes one person of the two sisters, which merges 4 pairs.
pub const sample_84: List<List<Int>> = [
  [1, 5, 7, 12, 15],
  [2, 9, 13],
  [3, 4, 6, 11, 16],
  [8, 10, 14],
]

// This swaps the sisters' baptisms, which merges 3 pairs and splits 3.
pub const sample_76: List<List<Int>> = [
  [1, 5, 7, 12, 15],
  [2, 9, 13],
  [3, 6, 11, 16],
  [4],
  [8, 10, 14],
]

// This has 13 pairs right, merges entry 10 with 2 others, and splits 9 pairs.
pub const sample_54: List<List<Int>> = [[1, 5, 10], [7, 12, 15], [2, 9, 13], [3], [4, 6, 11, 16]]

test "the sample can be opened, and has the lives that other tests count on" {
  solution = sample.solution()
  expect solution.problem() is none
  expect solution.lives.map(life => solution.entries_of(life.id).map(entry => entry.number))
    == sample_100
}

// ## Derreen

pub const derreen_100: List<List<Int>> = [[1, 2], [3, 4, 5, 7, 8], [6, 9, 10, 11]]

// This gives entry 9 to the namesake, who had been buried for two years by then.
pub const derreen_63: List<List<Int>> = [[1, 2], [3, 4, 5, 7, 8, 9], [6, 10, 11]]
