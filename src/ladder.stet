// A ladder is a rising list of limits on how many to keep. A run settles on each rung in turn.
import ./ranking { Count }

pub data Ladder { rungs: List<Count> } where are_rungs(rungs)

fn are_rungs(numbers: [Count]) -> Bool {
  2 <= numbers.size <= 16 and numbers.is_sorted() and Set.of(numbers).size == numbers.size
}

pub fn Ladder.bottom(self) -> Count { @rungs[0] }
pub fn Ladder.top(self) -> Count { @rungs[@rungs.size - 1] }

pub Ladder is Shown {
  fn text(self) -> Text { @rungs.map(rung => "{rung}").join(",") }
}

pub Ladder is FromText {
  misfit = "has to be a ladder of 2 to 16 rising whole numbers from 1 up, such as 100,200,400"
  fn read(text: Str) -> Ladder? {
    var rungs = List<Count>()
    for word in text.split(',') { rungs.push(try Count.of(try word.to_int())) }
    if are_rungs(rungs) { Ladder { rungs } } else { none }
  }
}
