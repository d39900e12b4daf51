// A parallel loop whose passes borrow workspaces from a pool. There are then only as many as there
// are cores, and none is cleared or allocated again.
import cores
import parallel

type Job<I, W> { index: Int, item: I, space: W }
type Agenda<I, W, T> { items: List<I?>, answers: List<T?>, idle: List<W>, next: Int }

// Calls `work` on every item, and returns the answers in order. Once an answer `ends_early`, it
// starts no more, and returns none.
pub inline fn map<I: Owned, W: Owned + Copy, T: Owned>(
  edit items: List<I>,
  edit pool: List<W>,
  work: pure fn(Int, edit I, edit W) -> T,
  ends_early: pure fn(T) -> Bool,
) -> List<T>? {
  require pool.size > 0

  (count, at_once) = (items.size, pool.size)
  var agenda = Agenda<I, W, T> { items: [], answers: [], idle: pool.take(), next: 0 }
  for item in take items.take() {
    agenda.items.push(some(item))
    agenda.answers.push(none)
  }

  agenda = parallel.work_through(
    agenda,
    at_once,
    (edit left) => left.take_job(),
    (take job) => {
      answer = work(job.index, edit job.item, edit job.space)
      (job, answer)
    },
    (edit left, take done) => {
      (Job { index, item, space }, answer) = take done
      if ends_early(answer) { left.next = count }
      left.items[index] = some(item)
      left.answers[index] = some(answer)
      left.idle.push(space)
    },
  )

  items = present(agenda.items.take())
  pool = agenda.idle.take()
  answers = present(agenda.answers.take())
  if answers.any(answer => ends_early(answer)) { none } else { answers }
}

// One workspace for each core that `item_count` items can keep busy.
pub fn new_pool<W: Copy>(item_count: Int, space: W) -> List<W> {
  List.filled(min(item_count, cores.count()), space)
}

fn Agenda.take_job(edit self) -> Job<I, W>? {
  if @next == @items.size { return none }
  space = try @idle.pop()
  item = @items[@next].take() else panic("each item is handed out once")
  @next += 1
  Job { index: @next - 1, item, space }
}

fn present<T: Owned>(take options: List<T?>) -> List<T> {
  var values = List<T>()
  for edit option in options {
    if option.take() is some(value) { values.push(value) }
  }

  values
}

test "every item and workspace comes back, even if the loop ends early" {
  var items: List<Int> = [1, 2, 3], pool: List<Int> = [0, 0]
  limit = each(0, 9)
  answers = map(
    edit items,
    edit pool,
    (index, edit item, edit calls) => {
      calls += 1
      item *= 10
      index
    },
    answer => answer >= limit,
  )

  expect pool.size == 2 and pool.sum() == items.count(item => item >= 10)
  if limit == 0 {
    expect answers is none and items == [10, 2, 3]
  } else {
    expect answers is some(all) and all == [0, 1, 2] and items == [10, 20, 30]
  }
}
