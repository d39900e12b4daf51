// Reads a model from text. README.md describes the format.
import ./arrangement { Arrangement, Site, Statistics, site_bit }
import ./mix { Mix, Weight }
import ./model { Bond, Model, SiteCount }

// Within these limits, a sum of squared weights can neither overflow nor vanish.
const min_strength = 1e-100
const max_strength = 1e100

pub table Problem    | message: LogLine {
  unknown_keyword    | "a line has to begin with particles, start, bond, chain, ring, grid or torus"
  bad_particles      | "expected `particles fermions` or `particles bosons`"
  repeated_particles | "there's already a `particles` line"
  missing_particles  | "the model needs a line `particles fermions` or `particles bosons`"
  bad_start          | "expected `start` and a 0 or a 1 for each site, as in `start 1010`"
  too_many_sites     | "a lattice can have at most 64 sites"
  empty_start        | "the start needs at least one particle"
  bad_weight         | "`weight` has to be followed by one number whose magnitude is from 1e-100 to 1e100"
  unequal_sites      | "every start needs as many digits as the first"
  unequal_particles  | "every start needs as many particles as the first"
  late_start         | "every `start` line has to come before the bonds"
  canceled_start     | "the `start` lines add up to nothing"
  missing_start      | "the model needs a line such as `start 1010`, above its bonds"
  bad_bond           | "expected `bond SITE SITE HOPPING ENERGY`"
  bad_chain          | "expected HOPPING and ENERGY after `chain` or `ring`"
  bad_grid           | "expected WIDTH, HOPPING and ENERGY after `grid` or `torus`"
  bad_width          | "the width has to divide the number of sites"
  bad_site           | "a site has to be a position in the `start` line, counting from 0"
  same_site          | "a bond has to join two different sites"
  bad_strength       | "a strength has to be 0, or a number whose magnitude is from 1e-100 to 1e100"
}

// It has no line number if something is missing from the whole file.
pub data ModelError { line_number: Int?, problem: Problem }

pub ModelError is Shown {
  fn text(self) -> LogLine { at_line(@line_number, @problem.message) }
}

pub fn at_line(line_number: Int?, message: LogLine) -> LogLine {
  if line_number is some(line) { "line {line}: {message}" } else { message }
}

// What the lines so far have said.
type Draft {
  statistics: Statistics? = none,
  first_start: Start? = none,
  starts: Mix = Mix(),
  last_start_line: Int? = none,
  has_bond_line: Bool = false,  // On one site, a shape adds no bonds.
  bonds: Map<(Site, Site), Strengths> = Map(),
}

type Start { sites: SiteCount, arrangement: Arrangement }
type Strengths { hopping: F64, energy: F64 }

pub fn parse(text: Str) -> Model {
  var draft = Draft {}
  for index, line in text.trim_prefix("\u{feff}").lines() {
    (content, _) = line.cut('#')
    draft.read_line(content.words().list(), index + 1) catch problem {
      fail ModelError { line_number: index + 1, problem }
    }
  }

  draft.finish() catch problem {
    line_number = if problem is :canceled_start { draft.last_start_line } else { none }
    fail ModelError { line_number, problem }
  }
}

fn Draft.read_line(edit self, words: [Str], line_number: Int) {
  match words {
    [] => {}
    ["particles", ..] => {
      if @statistics is not none { fail Problem.repeated_particles }
      [_, name] = words else fail Problem.bad_particles
      statistics = Statistics.from_name(name) else fail Problem.bad_particles
      @statistics = statistics
    }
    ["start", ..] => {
      @add_start(words[1..])
      @last_start_line = line_number
    }
    ["bond", ..] => {
      [_, a, b, hopping, energy] = words else fail Problem.bad_bond
      @add_bond(@parse_site(a), @parse_site(b), parse_strengths(hopping, energy))
    }
    ["chain" | "ring", ..] => {
      [shape, hopping, energy] = words else fail Problem.bad_chain
      @add_grid(@sites(), parse_strengths(hopping, energy), wraps: shape == "ring")
    }
    ["grid" | "torus", ..] => {
      [shape, width, hopping, energy] = words else fail Problem.bad_grid
      @add_grid(@parse_width(width), parse_strengths(hopping, energy), wraps: shape == "torus")
    }
    else => fail Problem.unknown_keyword
  }
}

fn Draft.add_start(edit self, words: [Str]) {
  if @has_bond_line { fail Problem.late_start }
  digits_end = words.find_where(word => word == "weight") else words.size
  start = parse_start(words[..digits_end].join(""))
  weight = parse_weight(words[digits_end..])
  first = @first_start else start
  if start.sites != first.sites { fail Problem.unequal_sites }
  if start.arrangement.count_ones() != first.arrangement.count_ones() {
    fail Problem.unequal_particles
  }

  @first_start = first
  @starts.add(start.arrangement, weight)
}

// Lays the sites out in rows, and joins each to its neighbors. The ends of a row or a column of two
// are neighbors already, so wrapping doesn't join them again.
fn Draft.add_grid(edit self, width: SiteCount, strengths: Strengths, wraps: Bool) {
  @has_bond_line = true
  sites = @sites()
  height = sites / width
  for site in 0..sites {
    (row, column) = (site / width, site % width)
    if column + 1 < width {
      @add_bond(site, site + 1, strengths)
    } else if wraps and width > 2 {
      @add_bond(site, site - column, strengths)
    }

    if row + 1 < height {
      @add_bond(site, site + width, strengths)
    } else if wraps and height > 2 {
      @add_bond(site, column, strengths)
    }
  }
}

// Bonds between the same two sites add up, as terms of a Hamiltonian do.
fn Draft.add_bond(edit self, a: Site, b: Site, strengths: Strengths) {
  if a == b { fail Problem.same_site }
  @has_bond_line = true
  edit total = @bonds.get_or_insert((min(a, b), max(a, b)), Strengths { hopping: 0.0, energy: 0.0 })
  total.hopping += strengths.hopping
  total.energy += strengths.energy
}

fn Draft.finish(self) -> Model {
  statistics = @statistics else fail Problem.missing_particles
  (sites, start) = (@sites(), @starts.entries())
  if start.is_empty() { fail Problem.canceled_start }
  var bonds = List<Bond>()
  for (low, high), strengths in @bonds {
    bonds.push(Bond { low, high, hopping: strengths.hopping, energy: strengths.energy })
  }

  Model { statistics, sites, start, bonds, last_start_line: @last_start_line }
}

fn Draft.sites(self) -> SiteCount { @first_start?.sites else fail Problem.missing_start }

fn Draft.parse_site(self, word: Str) -> Site {
  sites = @sites()
  if word.to_int() is some(site) and 0 <= site < sites { site } else { fail Problem.bad_site }
}

fn Draft.parse_width(self, word: Str) -> SiteCount {
  sites = @sites()
  if word.to_int() is some(width) and width > 0 and sites % width == 0 { return width }
  fail Problem.bad_width
}

fn parse_start(pattern: Str) -> Start {
  if pattern.is_empty() or pattern.bytes.any(digit => digit is not '0' | '1') {
    fail Problem.bad_start
  }

  sites = SiteCount.of(pattern.size) else fail Problem.too_many_sites
  var occupied: Arrangement = 0
  for site, digit in pattern.bytes {
    if digit == '1' { occupied |= site_bit(site) }
  }

  if occupied == 0 { fail Problem.empty_start }
  Start { sites, arrangement: occupied }
}

// Takes what follows a start's digits.
fn parse_weight(words: [Str]) -> Weight {
  if words.is_empty() { return 1.0 }
  ["weight", word] = words else fail Problem.bad_weight
  number = word.to_float() else fail Problem.bad_weight
  Weight.of(number) else fail Problem.bad_weight
}

fn parse_strengths(hopping: Str, energy: Str) -> Strengths {
  Strengths { hopping: parse_strength(hopping), energy: parse_strength(energy) }
}

fn parse_strength(word: Str) -> F64 {
  strength = word.to_float() else fail Problem.bad_strength
  if is_zero(word) or min_strength <= strength.abs() <= max_strength { return strength }
  fail Problem.bad_strength
}

// This goes by the digits, since a number that's too small for a float also rounds to 0.
fn is_zero(number: Str) -> Bool {
  (mantissa, _) = number.lower_ascii().cut('e')
  not mantissa.bytes.any(digit => digit is '1'..='9')
}
