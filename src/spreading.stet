// Sends each kept weight to the arrangements one hop away, and sums it in the second table.
import parallel
import ./hamiltonian { Hamiltonian, Hopping }
import ./shard { Entry, Overflow }
import ./table { Table }

// The state is `kept` times `scale`, which has to give it a norm of 1. This fills `sums` with
// (shift - H) times the state, and returns the state's energy. It never drops a contribution to
// make room, and fails instead.
pub fn spread(operator: Hamiltonian, kept: Table, scale: F64, edit sums: Table) -> F64 {
  require kept.shard_count() == sums.shard_count()

  shard_slots = sums.slot_count() / sums.shard_count()
  shard_changes = operator.hoppings.map(hopping => kept.shard_of(hopping.hop.ends))

  // Each shard fetches its own contributions, so it stays in one core's cache until it's complete.
  sums.refill(
    _ => shard_slots,
    (index, edit slots) => {
      var size = add_neighbor_energies(operator, kept.shard(index), scale, edit slots)
      for at, hopping in operator.hoppings {
        size = add_hops(hopping, kept.shard(index ^ shard_changes[at]), scale, edit slots, size)
      }

      size
    },
  )

  // So far, the sums are -H times the state. The shift comes last, since it depends on the energy.
  energy = -overlap(kept, scale, sums)
  shift = operator.shift(energy)
  sums.reweigh((index, edit slots) => {
    shard.each_entry(kept.shard(index), entry => {
      shard.add_to_stored(edit slots, entry.arrangement, shift * (scale * entry.weight))
    })
  })

  energy
}

// Starts an empty shard, and returns its size. Every kept arrangement gets a slot, even if it has
// no neighbor energy.
fn add_neighbor_energies(
  operator: Hamiltonian,
  from: [Entry],
  scale: F64,
  edit to: [Entry],
) -> Int {
  shard.add_where(
    edit to,
    0,
    from,
    entry => not entry.is_vacant(),
    entry => {
      weight = -operator.neighbor_energy(entry.arrangement) * (scale * entry.weight)
      Entry { ..entry, weight }
    },
  )
}

// Adds what one bond sends to a shard, and returns the shard's new size.
fn add_hops(hopping: Hopping, from: [Entry], scale: F64, edit to: [Entry], old_size: Int) -> Int {
  hop = hopping.hop
  factors = [hopping.strength * scale, -hopping.strength * scale]
  shard.add_where(
    edit to,
    old_size,
    from,
    entry => hop.is_open(entry.arrangement),
    entry => {
      weight = factors[Int(hop.flips_sign(entry.arrangement))] * entry.weight
      Entry { arrangement: hop.apply(entry.arrangement), weight }
    },
  )
}

fn overlap(kept: Table, scale: F64, sums: Table) -> F64 {
  by_shard = parallel.filled_by(kept.shard_count(), index => {
    slots = sums.shard(index)
    var total = 0.0
    shard.each_entry(kept.shard(index), entry => {
      total += (scale * entry.weight) * shard.weight_of(slots, entry.arrangement)
    })

    total
  })

  by_shard.sum()
}
