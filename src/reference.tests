// The stepper in its plain form: two tables of entries, both filled afresh in every step. It fixes
// the order of each sum, and so the rounding that decides which of two equal weights is kept.
import random
import ./hamiltonian { Hamiltonian }
import ./layout { Layout }
import ./model { Model }
import ./plain { State }
import ./ranking { Entry }
import ./stepper { Report }

pub type Slots = List<Entry?>

fn capacity(slot_count: Int) -> Int { (slot_count - 1) * 3 / 4 }
fn entries(slots: [Entry?]) -> List<Entry> { slots.filter_map(slot => slot) }

const site_codes: List<Int> = draw_site_codes()

fn draw_site_codes() -> List<Int> {
  var rng = random.new(1)
  List.filled_by(64, _ => rng.below(1 << 32))
}

pub fn shard_of(pattern: u64, shard_count: Int) -> Int {
  var code = 0
  for site in 0..pattern.bit_width() {
    if (pattern >> site) & 1 == 1 { code ^= site_codes[site] }
  }

  code % shard_count
}

fn home(pattern: u64, slot_count: Int) -> Int {
  factor = u64(0x9e37_79b9_7f4a_7c15)
  Int((((pattern *% factor) ^ pattern.mul_high(factor)) *% factor).mul_high(u64(slot_count)))
}

// The entries in each 256 slots of `from` take turns to try a slot. Returns false if one finds
// none.
pub fn add_all(edit to: [Entry?], from: [Entry?]) -> Bool {
  for batch in from.chunks(256) {
    var waiting = entries(batch), round = 0
    while not waiting.is_empty() {
      if round == to.size { return false }
      waiting.retain(entry => {
        at = (home(entry.arrangement, to.size) + round) % to.size
        found = to[at] else Entry { ..entry, weight: 0.0 }
        if found.arrangement != entry.arrangement { return true }
        to[at] = Entry { ..entry, weight: found.weight + entry.weight }
        false
      })

      round += 1
    }
  }

  true
}

// The order of this sum is the program's own. hamiltonian.tests checks its value.
pub fn neighbor_energy(operator: Hamiltonian, pattern: u64) -> F64 {
  var totals = [0.0]
  operator.neighbor_energies([pattern], edit totals)
  totals[0]
}

fn state_of(shards: [Slots]) -> State {
  Map.of(shards.flat_map(slots => entries(slots)), entry => (entry.arrangement, entry.weight))
}

// Returns the table of the largest entries, and the squared weights that were kept and discarded.
fn prune(shards: [Slots], quota: Int) -> (List<Slots>, F64, F64) {
  largest = plain.largest(state_of(shards), quota)
  var pruned = List<Slots>(), kept = 0.0, discarded = 0.0
  for slots in shards {
    var survivors = copy slots
    for edit slot in survivors {
      if slot is some(entry) and not largest.has(entry.arrangement) {
        discarded += entry.weight * entry.weight
        slot = none
      }
    }

    kept += entries(survivors).sum(entry => entry.weight * entry.weight)
    var snug = List<Entry?>.filled((entries(survivors).size * 4).ceil_div(3) + 1, none)
    expect add_all(edit snug, survivors)
    pruned.push(snug)
  }

  (pruned, kept, discarded)
}

// Returns the squared weight that the table then has.
fn stir(edit shards: [Slots]) -> F64 {
  for edit slots in shards {
    for edit slot in slots {
      if edit slot is some(entry) { entry.weight *= plain.factor(entry.arrangement) }
    }
  }

  shards.sum(slots => entries(slots).sum(entry => entry.weight * entry.weight))
}

pub type Reference {
  lattice: Model,
  operator: Hamiltonian,
  plan: Layout,
  kept: List<Slots>,
  sums: List<Slots>,
  thought_to_fit: Int,
}

pub fn Reference.new(lattice: Model, plan: Layout) -> Reference {
  var sums = List<Slots>.filled(plan.shard_count, [])
  for arrangement, weight in plain.start_of(lattice) {
    sums[shard_of(arrangement, plan.shard_count)].push(Entry { arrangement, weight })
  }

  Reference {
    lattice,
    operator: Hamiltonian(lattice),
    plan,
    kept: [],
    sums,
    thought_to_fit: plan.max_kept,
  }
}

pub fn Reference.kept_state(self) -> State { state_of(@kept) }

// Returns a shard of -H times the state, or none if it overflows.
fn Reference.spread_into(self, index: Int, scale: F64) -> Slots? {
  var slots = List<Entry?>.filled(@plan.sum_slots / @plan.shard_count, none)
  stays = @kept[index].map(slot => slot.map(entry => {
    Entry {
      ..entry,
      weight: -neighbor_energy(@operator, entry.arrangement) * (scale * entry.weight),
    }
  }))

  if not add_all(edit slots, stays) { return none }
  for hopping in @operator.hoppings {
    hop = hopping.hop
    var moved = copy @kept[index ^ shard_of(hop.ends, @plan.shard_count)]
    for edit slot in moved {
      if slot is some(entry) and hop.is_open(entry.arrangement) {
        strength = if hop.flips_sign(entry.arrangement) {
          -hopping.strength
        } else {
          hopping.strength
        }

        slot = Entry {
          arrangement: hop.apply(entry.arrangement),
          weight: strength * scale * entry.weight,
        }
      } else {
        slot = none
      }
    }

    if not add_all(edit slots, moved) { return none }
  }

  if entries(slots).size > capacity(slots.size) { none } else { slots }
}

pub fn Reference.step(edit self, stirs: Bool, rung: Int = Int.max_value()) -> Report {
  reached = state_of(@sums).size
  room = capacity(@plan.sum_slots / @plan.shard_count)
  var discarded = 0.0
  loop {
    (pruned, norm, dropped) = prune(@sums, min(@thought_to_fit, rung))
    @kept = pruned
    discarded += dropped
    kept_norm = if stirs { stir(edit @kept) } else { norm }
    (state, scale) = (state_of(@kept), 1.0 / kept_norm.sqrt())
    spread = List.filled_by(@plan.shard_count, index => @spread_into(index, scale))
    if spread.has(none) {
      @thought_to_fit = state.size * 3 / 4
      @sums = prune(pruned, state.size).0
      continue
    }

    @sums = spread.filter_map(slots => slots)
    product = state_of(@sums)
    energy = -@kept.sum(slots => {
      entries(slots).sum(entry => scale * entry.weight * product[entry.arrangement])
    })

    shift = plain.shift_for(@lattice, energy)
    for edit slots in @sums {
      for edit slot in slots {
        if edit slot is some(entry) and state.get(entry.arrangement) is some(weight) {
          entry.weight += shift * (scale * weight)
        }
      }
    }

    fill = F64(@sums.map(slots => entries(slots).size).max() else 0) / F64(room)
    if fill < 0.93 {
      growth = 1.0 + (1.0 / fill - 1.0) / 3.0
      @thought_to_fit = (F64(state.size) * growth).to_int_clamped(@thought_to_fit, @plan.max_kept)
    }

    return Report {
      energy,
      reached,
      occupancy: F64(reached) / F64(room * @plan.shard_count),
      kept: state.size,
      discarded: discarded / (norm + discarded),
      variance: none,
    }
  }
}
