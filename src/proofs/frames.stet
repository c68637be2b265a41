// Why counting a run at a time counts the whole recording.
part of frames

// Counting in the runs is counting in the whole recording.
pub proof fn count_by_runs(
  runs: [Run],
  framing: Framing,
  size: Int,
  is_wanted: fn(Int) -> Bool,
  is_counted: fn(Int) -> Bool,
) {
  require are_just(runs, framing, size, is_wanted)
  require every start in 0..size {
    if is_counted(start) { start % framing.width == framing.offset and is_wanted(start) }
  }

  claim range_list(0, size).count(is_counted)
    == runs.sum(run => range_list(0, run.count).count(row => is_counted(run.start_of(row))))

  if runs.last() is some(last) {
    count_by_runs(runs[..runs.size - 1], framing, last.first, is_wanted, is_counted)
    count_in_run(last, framing, last.count, is_counted)
    prove every end in last.end()..size + 1 {
      range_list(0, end).count(is_counted) == range_list(0, last.end()).count(is_counted)
    }
  }
}

proof fn count_in_run(run: Run, framing: Framing, count: Int, is_counted: fn(Int) -> Bool) {
  require 0 <= count <= run.count and run.first >= 0
  require run.width == framing.width and run.first % framing.width == framing.offset
  require every start in run.first..run.end() {
    if is_counted(start) { start % framing.width == framing.offset }
  }

  claim range_list(0, run.start_of(count)).count(is_counted)
    == range_list(0, run.first).count(is_counted)
      + range_list(0, count).count(row => is_counted(run.start_of(row)))

  if count > 0 {
    count_in_run(run, framing, count - 1, is_counted)
    spec start = run.start_of(count - 1)
    prove start % framing.width == framing.offset
    prove every at in start + 1..start + run.width { at % framing.width != framing.offset }
    prove every end in start + 1..start + run.width + 1 {
      range_list(0, end).count(is_counted) == range_list(0, start + 1).count(is_counted)
    }
  }
}
