import random
import ./helpers/generators
import ./model_file
import ./plain

fn expect_plain_search(lattice: Model) {
  (reachable, expected) = (Reach(lattice), plain.reachable(lattice))
  var visited = List<Arrangement>()
  reachable.each_arrangement(pattern => visited.push(pattern))
  expect reachable.count == expected.size and visited.sorted() == expected.keys().sorted()
}

test "it counts and visits just what a plain search finds" (seed: u32) {
  var rng = random.new(seed)
  expect_plain_search(generators.random_split_model(edit rng))
}

test "it's right on the top sites, with nothing to move, and where hops cancel" {
  text = each(
    "start 1{"0".repeat(62)}1\nring 1 0",
    "start {"01".repeat(32)}\nbond 0 63 1 0\nbond 61 62 1 0\nbond 60 62 1 0",
    "start {"1".repeat(64)}\nring 1 0",
    "start 1",
    "start 1010\nstart 0011\nstart 0101\nchain 0 1",
    "start 1100\nchain 1 0\nbond 2 3 -1 0",
  )
  expect_plain_search(model_file.parse("particles bosons\n{text}"))
}

test "the largest counts are exact" {
  rings = "particles bosons\nstart {"10".repeat(32)}\nring 1 0"
  expect Reach(model_file.parse(rings)).count == 1_832_624_140_942_590_534

  halves = "{rings}\nbond 31 32 -1 0\nbond 0 63 -1 0"
  expect Reach(model_file.parse(halves)).count == 601_080_390 * 601_080_390
}
