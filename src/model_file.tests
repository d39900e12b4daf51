import ./plain { only }

test "a model is read, with site 0 first in the start" {
  text =
    "\u{feff}# three sites\r\nparticles fermions\n\nstart 11 0 # two particles\n\tbond 2 0 1.5 -2"
  expect parse(text) == Model {
    statistics: :fermions,
    sites: 3,
    start: only(0b011),
    bonds: [Bond { low: 0, high: 2, hopping: 1.5, energy: -2.0 }],
    last_start_line: 4,
  }
}

test "bonds between the same sites add up" {
  expect parse("particles bosons\nstart 10\nbond 0 1 1 2\nbond 1 0 0.5 -2").bonds
    == [Bond { low: 0, high: 1, hopping: 1.5, energy: 0.0 }]
}

test "64 sites fit, and 65 don't" {
  expect parse("particles bosons\nstart {"0".repeat(63)}1").start == only(u64(1) << 63)
  expect parse("start {"1".repeat(65)}") fails ModelError { problem: :too_many_sites, .. }
}

fn problem_in_last_line(text: Str) -> Problem? {
  _ = parse(text) catch e {
    expect e.line_number == text.lines().size
    return e.problem
  }

  none
}

test "a bad heading is refused" {
  expect problem_in_last_line("\nsites 4") == :unknown_keyword
  expect problem_in_last_line(each("particles", "particles anyons")) == :bad_particles
  expect problem_in_last_line("particles bosons\nparticles bosons") == :repeated_particles
  expect problem_in_last_line(each("start", "start 102")) == :bad_start
  expect problem_in_last_line("start 000") == :empty_start
}

test "start lines add up, with a weight of 1 if it's left out" {
  text =
    "start 0 1 weight -4 # the larger\nstart 10\nparticles bosons\nstart 10 weight 2\nchain 1 0"
  expect parse(text).start.map(entry => (entry.arrangement, entry.weight)) == [(1, -0.75), (2, 1.0)]
}

test "a start line that can't join the others is refused" {
  expect problem_in_last_line("start 10\nstart {each("1", "100")}") == :unequal_sites
  expect problem_in_last_line("start 110\nstart {each("100", "111")}") == :unequal_particles
  expect problem_in_last_line("start 10\nstart 10 weight -1\nstart 11") == :unequal_particles
  expect problem_in_last_line("start 10\n{each("bond 0 1 0 0", "ring 1 0")}\nstart 01")
    == :late_start
  expect problem_in_last_line("start 1\nchain 1 0\nstart 1") == :late_start
}

test "start lines that all cancel are refused, at the last of them" {
  expect parse("particles bosons\nstart 10\nstart 10 weight -1\nchain 1 0") fails ModelError {
    line_number: 3,
    problem: :canceled_start,
  }
}

test "a bad weight is refused" {
  for rest in ["", "0", "-0.0", "nan", "inf", "1e-400", "1e999", "one", "1 1", "1 weight 1"] {
    expect problem_in_last_line("start 10 weight {rest}") == :bad_weight
  }

  expect problem_in_last_line(each("start weight 1", "start 10weight 1", "start 10 -1"))
    == :bad_start
}

test "a bad bond is refused" {
  expect problem_in_last_line("bond 0 1 1 0") == :missing_start
  expect problem_in_last_line("start 10\nbond 0 1 1") == :bad_bond
  expect problem_in_last_line("start 10\nbond 1 1 1 0") == :same_site
  for site in ["2", "-1", "x"] {
    expect problem_in_last_line("start 10\nbond 0 {site} 1 0") == :bad_site
  }

  for strength in ["nan", "inf", "-2e100", "1e-101", "1e999", "one"] {
    expect problem_in_last_line("start 10\nbond 0 1 {strength} 0") == :bad_strength
    expect problem_in_last_line("start 10\nbond 0 1 0 {strength}") == :bad_strength
  }
}

test "a strength that's too small for a float is refused, and not read as 0" {
  expect parse("particles bosons\nstart 10\nchain 1e-400 0") fails ModelError {
    problem: :bad_strength,
    ..,
  }
}

// A number as it's written, which may be far beyond what a float can hold.
data Written {
  is_negative: Bool,
  digit: Int where 0 <= it <= 9,
  exponent: Int where -999 <= it <= 999,
}

fn Written.spellings(self) -> List<Text> {
  (sign, zeros) = (if @is_negative { "-" } else { "" }, "0".repeat(@exponent.abs()))
  in_full = if @exponent < 0 { "0.{zeros[1..]}{@digit}" } else { "{@digit}{zeros}" }
  ["{sign}{@digit}e{@exponent}", "{sign}.{@digit}0E{@exponent + 1}", "{sign}{in_full}"]
}

fn Written.is_in_range(self) -> Bool {
  @digit == 0 or -100 <= @exponent < 100 or (@digit, @exponent) == (1, 100)
}

test "a strength is read as it's written if that's in range, or else refused" (written: Written) {
  for word in written.spellings() {
    for index, line in ["chain {word} 1", "bond 0 1 1 {word}"] {
      bonds = parse("particles bosons\nstart 10\n{line}").bonds catch e {
        expect e.problem == :bad_strength and not written.is_in_range()
        continue
      }

      strength = [bonds[0].hopping, bonds[0].energy][index]
      expect written.is_in_range() and (strength == 0.0) == (written.digit == 0)
      expect word.to_float() == strength
    }
  }
}

test "a weight is read just if it's a strength that isn't 0" (written: Written) {
  for word in written.spellings() {
    problem = problem_in_last_line("particles bosons\nstart 10 weight {word}")
    expect problem
      == if written.is_in_range() and written.digit != 0 { none } else { some(Problem.bad_weight) }
  }
}

test "a model needs its particles and its start" {
  expect parse("") fails ModelError { line_number: none, problem: :missing_particles }
  expect parse("particles bosons") fails ModelError { line_number: none, problem: :missing_start }
}

test "a damaged model is refused or stays on its lattice" (position: u8, replacement: Char) {
  more = each("", "start 0110 01 weight -2\n")
  sample = "particles fermions\nstart 1010 01\n{more}bond 0 5 1 -2e3\n"
  at = Int(position) % sample.size
  parsed = parse("{sample[..at]}{replacement}{sample[at + 1..]}") catch _ { return }
  expect parsed.start.all(entry => entry.arrangement.bit_width() <= parsed.sites)
  expect parsed.bonds.all(bond => bond.high < parsed.sites)
}

fn joined_sites(sites: Int, shape: Str) -> Text {
  bonds = parse("particles bosons\nstart {"1".repeat(sites)}\n{shape} 1 2").bonds
  expect bonds.all(bond => bond.hopping == 1.0 and bond.energy == 2.0)
  bonds.map(bond => "{bond.low}{bond.high}").sorted().join(" ")
}

test "each shape joins its neighbors once" {
  expect joined_sites(4, "chain") == "01 12 23"
  expect joined_sites(4, "ring") == "01 03 12 23"
  expect joined_sites(2, "ring") == "01"
  expect joined_sites(1, "ring") == ""
  expect joined_sites(6, "grid 3") == "01 03 12 14 25 34 45"
  expect joined_sites(6, "torus 3") == "01 02 03 12 14 25 34 35 45"
  expect joined_sites(6, "torus 2") == "01 02 04 13 15 23 24 35 45"
}

test "a bad shape is refused" {
  expect problem_in_last_line("ring 1 0") == :missing_start
  expect problem_in_last_line("start 1010\nchain 1") == :bad_chain
  expect problem_in_last_line("start 1010\ntorus 1 0") == :bad_grid
  for width in ["0", "-2", "3", "8", "x"] {
    expect problem_in_last_line("start 1010\ngrid {width} 1 0") == :bad_width
  }
}
