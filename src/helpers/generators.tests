// Makes models, states and layouts for the other tests to try.
import random
import ../arrangement { Statistics }
import ../layout { Layout }
import ../model { Bond, Model }
import ../model_file
import ../plain { State }
import ../ranking { Entry }
import ../reference
import ../sizes

// A model on six sites, for tests to generate. Its strengths are quarters, so that weights often
// tie or cancel.
pub data SmallModel {
  statistics: Statistics,
  start: u8 where 1 <= it < 64,
  strengths: [(Quarters, Quarters); 15],
}

pub type Quarters = Int where -8 <= it <= 8

pub fn SmallModel.build(self) -> Model {
  var bonds = List<Bond>()
  for high in 0..6 {
    for low in 0..high {
      (hopping, energy) = @strengths[bonds.size]
      bonds.push(Bond { low, high, hopping: F64(hopping) / 4.0, energy: F64(energy) / 4.0 })
    }
  }

  Model { statistics: @statistics, sites: 6, start: plain.only(@start), bonds }
}

// The start, and each arrangement of a small model whose weight isn't 0.
pub fn state_from(lattice: Model, weights: [Quarters; 64]) -> State {
  var state = plain.start_of(lattice)
  for pattern, weight in weights {
    if weight != 0 and pattern.count_ones() == plain.particles_in(lattice) {
      state[u64(pattern)] = F64(weight)
    }
  }

  state
}

// A ring of 4 to 14 sites with a few more bonds. Its strengths are halves, so that weights often
// tie or cancel.
pub fn random_model(edit rng: random.Rng) -> Model {
  sites = 4 + rng.below(11)
  var text = "particles {Statistics.all[rng.below(2)].name}\nstart 1"
  for _ in 1..sites { text.add("{rng.below(2)}") }
  text.add("\nring {F64(2 * rng.below(4) - 3) / 2.0} {rng.below(4) - 1}")
  for _ in 0..rng.below(10) {
    site = rng.below(sites)
    other = (site + 1 + rng.below(sites - 1)) % sites
    text.add("\nbond {site} {other} {F64(rng.below(7) - 3) / 2.0} {rng.below(3) - 1}")
  }

  model_file.parse(text)
}

// Hops join its sites into up to five sets, which only energies connect. Half of these models have
// a mixed start.
pub fn random_split_model(edit rng: random.Rng) -> Model {
  sites = 2 + rng.below(11)
  var text = "particles {Statistics.all[rng.below(2)].name}\nstart 1"
  for _ in 1..sites { text.add("{rng.below(2)}") }

  set_count = 1 + rng.below(5)
  sets = List.filled_by(sites, _ => rng.below(set_count))
  for _ in 0..3 * sites {
    site = rng.below(sites)
    other = (site + 1 + rng.below(sites - 1)) % sites
    hopping = if sets[site] == sets[other] { F64(1 + rng.below(3)) / 2.0 } else { 0.0 }
    text.add("\nbond {site} {other} {hopping} {rng.below(3) - 1}")
  }

  with_random_start(model_file.parse(text), [1, 6][rng.below(2)], edit rng)
}

// The same model, started from up to `most` arrangements. Their weights often tie or cancel.
pub fn with_random_start(lattice: Model, most: Int, edit rng: random.Rng) -> Model {
  var sites = List.filled_by(lattice.sites, site => u64(1) << site), start = Map<u64, F64>()
  for _ in 0..most {
    rng.shuffle(edit sites)
    start[sites[..lattice.particles()].sum()] = [-1.0, -0.5, 0.3, 1.0][rng.below(4)]
  }

  Model { ..lattice, start: start.map((arrangement, weight) => Entry { arrangement, weight }) }
}

// Its weights are small whole numbers, and some are 0.
pub fn random_state(lattice: Model, edit rng: random.Rng) -> State {
  var state = plain.start_of(lattice)
  for _ in 0..300 {
    pattern = u64(rng.below(1 << lattice.sites))
    if pattern.count_ones() == lattice.particles() { state[pattern] = F64(rng.below(5) - 2) }
  }

  state
}

// Each particle hops between two sites that the hash doesn't tell apart, in up to this many shards.
pub fn crowded_pairs(pairs: Int, shard_count: Int) -> Model {
  var unpaired = Map<Int, Int>(), bonds = List<Bond>()
  for high in 0..64 {
    shard = reference.shard_of(u64(1) << high, shard_count)
    match unpaired.swap_remove(shard) {
      some(low) => bonds.push(Bond { low, high, hopping: 1.0, energy: 0.0 })
      none => unpaired[shard] = high
    }
  }

  start = plain.only(bonds[..pairs].sum(bond => u64(1) << bond.low))
  Model { statistics: :bosons, sites: 64, start, bonds: bonds[..pairs] }
}

// Real shards are much larger. Small ones give a small model overflows, ties and collisions.
pub fn small_layout(shard_count: Int, shard_slots: Int) -> Layout {
  slots = shard_count * shard_slots
  Layout {
    shard_count,
    kept_slots: slots,
    sum_slots: slots,
    max_kept: slots / 4,
    full_occupancy: shard_count * sizes.capacity(shard_slots),
  }
}
