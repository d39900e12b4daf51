// The models that the tests of several features run.

// One particle on two sites, whose levels are -1 and 1.
pub const pair = "particles bosons\nstart 10\nchain 1 0\n"

pub const ring = "particles fermions\nstart 1010101010\nring 1 2"

// README.md's example of a gap: the ring, from a pattern minus its shifted copy.
pub const gap = "particles fermions\nstart 1010101010\nstart 0101010101 weight -1\nring 1 2"

// Its start has no overlap with its ground state.
pub const symmetric = "particles fermions\nstart 100100\ngrid 3 1 1"

// Its strengths all differ, so that no weights tie.
pub const uneven_bonds = """
  start 10101010
  bond 0 1 1 2
  bond 1 2 0.83 2.3
  bond 2 3 1.17 1.8
  bond 3 4 0.91 2.1
  bond 4 5 1.06 1.7
  bond 5 6 0.74 2.4
  bond 6 7 1.23 1.9
  bond 7 0 0.97 2.2
  bond 0 4 0.31 0
  """

pub const uneven = "particles fermions\n{uneven_bonds}"

pub fn hubbard_ring(ups: Str, downs: Str) -> Text {
  var model = "particles fermions\nstart {ups} {downs}"
  for site in 0..ups.size {
    next = (site + 1) % ups.size
    model.add("\nbond {site} {next} 1 0\nbond {site + ups.size} {next + ups.size} 1 0")
    model.add("\nbond {site} {site + ups.size} 0 4")
  }

  model
}
