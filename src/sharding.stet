// The hash that divides arrangements among shards. It's linear over XOR, so a hop takes everything
// in one shard to just one other shard.
import random
import ./arrangement { Arrangement }
import ./model { Model }

pub type ShardCount = Int where it.is_power_of_two()

// Each site has a random code. This has the XOR of those for each value of each byte of a pattern.
const byte_codes = draw_byte_codes()

fn draw_byte_codes() -> [[u32; 256]; 8] {
  var rng = random.new(1), codes = [[u32(0); 256]; 8]
  for edit table in codes {
    for bit in 0..8 {
      site_code = u32(rng.below(1 << 32))
      for lower in 0..1 << bit { table[(1 << bit) + lower] = table[lower] ^ site_code }
    }
  }

  codes
}

// Its lowest bits are the shard.
pub inline fn code_of(pattern: Arrangement) -> Int {
  var code: u32 = 0
  for byte in 0..8 { code ^= byte_codes[byte][u8.wrap(pattern >> (8 * byte))] }
  code
}

pub proof fn the_hash_is_linear(a: Arrangement, b: Arrangement) {
  claim code_of(a ^ b) == code_of(a) ^ code_of(b)
}

pub inline fn shard_of(pattern: Arrangement, shard_count: Int) -> Int {
  code_of(pattern) & (shard_count - 1)
}

// How many of all the model's arrangements belong to each shard.
pub fn full_sizes(lattice: Model, shard_count: ShardCount) -> List<Int> {
  var by_particles = List.filled(lattice.particles() + 1, List.filled(shard_count, 0))
  by_particles[0][0] = 1
  for site in 0..lattice.sites {
    change = shard_of(arrangement.site_bit(site), shard_count)
    for placed in reverse 0..lattice.particles() {
      for shard in 0..shard_count {
        by_particles[placed + 1][shard ^ change] += by_particles[placed][shard]
      }
    }
  }

  by_particles[lattice.particles()]
}
