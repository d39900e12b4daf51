// Says, for proofs, where each of a stage's contributions has to go.
//
// A stage's *aims* list the arrangement that each position sends weight to, or 0 if it sends none.
// They come from the members and the bonds alone, with no hashing.
part of stage

// The bucket that a section's members come from.
pub spec fn Stage.source_of(self, section: Int) -> Int {
  change = if @operator.hoppings.get(section - 1) is some(hopping) { hopping.code } else { 0 }
  (@bucket ^ change) & (@members.buckets.size - 1)
}

spec fn Stage.bucket_of(self, section: Int) -> Bucket {
  @members.buckets.get(@source_of(section)) else Bucket { first: 0, size: 0, room: 0 }
}

pub spec fn Stage.room_of(self, section: Int) -> Int {
  (Int(@bucket_of(section).room) + lanes - 1) / lanes * lanes
}

pub spec fn Stage.start_of(self, section: Int) -> Int {
  claim result >= lanes and result % lanes == 0

  if section <= 0 { lanes } else { @start_of(section - 1) + @room_of(section - 1) }
}

pub spec fn Stage.member_of(self, section: Int, at: Int) -> Arrangement {
  @members.member_of(@source_of(section), at)
}

// Where a member sends weight by a section's bond. In section 0 it stays put.
pub spec fn Stage.destination(self, section: Int, member: Arrangement) -> Arrangement {
  claim result == 0 or result.count_ones() == member.count_ones() by {
    if @operator.hoppings.get(section - 1) is some(hopping) and hopping.hop.is_open(member) {
      arrangement.an_open_hop_keeps_the_particle_count(hopping.hop, member)
    }
  }

  hopping = @operator.hoppings.get(section - 1) else return member
  if hopping.hop.is_open(member) { hopping.hop.apply(member) } else { 0 }
}

// Only the members that `buckets` count send anything.
pub spec fn Stage.aim(self, buckets: [Bucket], section: Int, at: Int) -> Arrangement {
  is_counted = buckets.get(@source_of(section)) is some(bucket)
    and at < min(bucket.size, @bucket_of(section).size)
  if is_counted { @destination(section, @member_of(section, at)) } else { 0 }
}

// How many of the bucket's own members `buckets` count.
pub spec fn Stage.own_size(self, buckets: [Bucket]) -> Int {
  buckets.get(@source_of(0))?.size else 0
}

pub spec fn Stage.aims_before(self, buckets: [Bucket], section: Int) -> [Arrangement] {
  claim result.size == @start_of(section) and every position in 0..lanes { result[position] == 0 }

  if section <= 0 { return range_list(0, lanes).map(_ => Arrangement(0)) }
  @aims_before(buckets, section - 1)
    + range_list(0, @room_of(section - 1)).map(at => @aim(buckets, section - 1, at))
}

pub spec fn Stage.aims(self) -> [Arrangement] { @aims_with(@members.buckets) }

pub spec fn Stage.aims_with(self, buckets: [Bucket]) -> [Arrangement] {
  @aims_before(buckets, 1 + @operator.hoppings.size)
}

pub proof fn aims_follow_sections(from: Stage, buckets: [Bucket], section: Int, count: Int) {
  require 0 <= section < count
  claim from.start_of(section) + from.room_of(section) <= from.start_of(count)
  claim every position in from.start_of(section)..from.start_of(section + 1) {
    from.aims_before(buckets, count)[position]
      == from.aim(buckets, section, position - from.start_of(section))
  }

  if section < count - 1 { aims_follow_sections(from, buckets, section, count - 1) }
}

// The bucket's own members come first, and are all different.
pub proof fn own_members_come_first(from: Stage, buckets: [Bucket]) {
  require from.own_size(buckets) <= from.own_size(from.members.buckets)

  spec aims = from.aims_with(buckets)
  claim lanes + from.own_size(buckets) <= aims.size
  claim every at in 0..from.own_size(buckets) { aims[lanes + at] == from.member_of(0, at) }
  claim roster.has_no_repeats(aims[..lanes + from.own_size(buckets)])

  aims_follow_sections(from, buckets, 0, 1 + from.operator.hoppings.size)
}

// Rules 2 and 3: just one bucket sums each arrangement. It's the one that the arrangement hashes
// to, and a member's hop there has a position in that bucket's stage.
pub proof fn each_hop_is_aimed_from_one_stage(from: Stage, section: Int, source: Int, at: Int) {
  require from.members.are_in_their_buckets(), 0 <= from.bucket < from.members.buckets.size
  require 0 <= section <= from.operator.hoppings.size, from.members.buckets.size.is_power_of_two()
  require 0 <= source < from.members.buckets.size, 0 <= at < from.members.buckets[source].size

  spec target = from.destination(section, from.members.member_of(source, at))

  require target != 0

  claim (sharding.shard_of(target, from.members.buckets.size) == from.bucket)
    == (source == from.source_of(section))
  claim source != from.source_of(section)
    or from.aims().get(from.start_of(section) + at) == some(target)

  aims_follow_sections(from, from.members.buckets, section, 1 + from.operator.hoppings.size)
  member = from.members.member_of(source, at)
  if from.operator.hoppings.get(section - 1) is some(hopping) {
    sharding.the_hash_is_linear(member, hopping.hop.ends)
    a_hop_pairs_up_buckets(
      u32(sharding.code_of(member)),
      u32(hopping.code),
      from.bucket,
      from.members.buckets.size,
    )
  } else {
    a_hop_pairs_up_buckets(u32(sharding.code_of(member)), 0, from.bucket, from.members.buckets.size)
  }
}

proof fn a_hop_pairs_up_buckets(code: u32, change: u32, bucket: Size, count: Size) {
  require count.is_power_of_two(), bucket < count
  claim (Int(code ^ change) & (count - 1) == bucket)
    == (Int(code) & (count - 1) == (bucket ^ Int(change)) & (count - 1)) by bits
}

// The section that a position is in, of the first `count`.
pub spec fn Stage.section_at(self, position: Int, count: Int) -> Int {
  claim if lanes <= position < @start_of(count) {
    0 <= result < count and @start_of(result) <= position < @start_of(result + 1)
  }

  if count <= 1 or position >= @start_of(count - 1) {
    count - 1
  } else {
    @section_at(position, count - 1)
  }
}

// The index can say where each position's contribution goes.
pub spec fn Index.knows(self, aims: [Arrangement]) -> Bool {
  every position, aim in aims { aim == 0 or @target_at(position) == aim }
}

pub spec fn Index.target_at(self, position: Int) -> Arrangement {
  section = @section_of.get(position / lanes) else return 0
  found = @sections.get(section) else return 0
  member = found.arrangements.get(position - found.start) else return 0
  member ^ found.ends
}

spec fn Located.is_section(self, from: Stage, section: Int) -> Bool {
  @start == from.start_of(section)
    and @ends
      == (if from.operator.hoppings.get(section - 1) is some(hopping) {
        hopping.hop.ends
      } else {
        0
      })
    and @arrangements.size >= from.bucket_of(section).size
    and every at, member in @arrangements { member == from.member_of(section, at) }
}

// Each vector of positions before `end` is labeled with its section.
spec fn are_sections(from: Stage, section_of: [u16], end: Int) -> Bool {
  end / lanes <= section_of.size and every vector in 1..end / lanes {
    section = section_of[vector]
    section <= from.operator.hoppings.size
      and from.start_of(section) <= vector * lanes < from.start_of(section + 1)
  }
}

proof fn an_index_knows_the_aims(from: Stage, index: Index) {
  spec count = 1 + from.operator.hoppings.size

  require index.sections.size == count
    and are_sections(from, index.section_of, from.start_of(count))
  require every section, found in index.sections { found.is_section(from, section) }

  claim index.knows(from.aims())

  prove every position, aim in from.aims() { aim == 0 or index.target_at(position) == aim } by {
    aims_follow_sections(
      from,
      from.members.buckets,
      index.section_of[position / lanes],
      1 + from.operator.hoppings.size,
    )
  }
}
