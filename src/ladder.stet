// A ladder is a rising list of limits on how many to keep. A run settles on each rung in turn.
import ./ranking { Quota }

pub data Ladder { rungs: List<Quota> } where are_rungs(rungs)

fn are_rungs(numbers: [Quota]) -> Bool {
  2 <= numbers.size <= 16 and numbers.is_sorted() and Set.of(numbers).size == numbers.size
}

pub fn Ladder.bottom(self) -> Quota { @rungs[0] }
pub fn Ladder.top(self) -> Quota { @rungs[@rungs.size - 1] }

pub Ladder is Shown {
  fn text(self) -> Text { @rungs.map(rung => "{rung}").join(",") }
}

pub Ladder is FromText {
  misfit = "has to be a ladder of 2 to 16 rising whole numbers from 1 up, such as 100,200,400"
  fn read(text: Str) -> Ladder? {
    var rungs = List<Quota>()
    for word in text.split(',') { rungs.push(try Quota.of(try word.to_int())) }
    if are_rungs(rungs) { Ladder { rungs } } else { none }
  }
}
