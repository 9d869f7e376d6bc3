fn Backlog.wait(edit self, rounds: Int) {
  for _ in 0..rounds { @start_round() }
}

// A backlog whose reports so far took these numbers of rounds.
fn after_waits(waits: [Int]) -> Backlog {
  var backlog = Backlog()
  for ticket, wait in waits {
    backlog.note_offer(ticket)
    backlog.wait(wait)
    backlog.note_report(ticket)
  }

  backlog
}

// Counts the rounds that a new ticket can wait without being overdue.
fn patience(waits: [Int]) -> Int {
  var backlog = after_waits(waits), rounds = 0
  backlog.note_offer(waits.size)
  loop {
    backlog.start_round()
    if backlog.overdue() > 0 { return rounds }
    rounds += 1
  }
}

test "a ticket is overdue two rounds past the mean wait and four deviations" {
  expect patience([0]) == 2
  expect patience([500, 500]) == 502
  expect patience([16, 8]) == 12 + 4 * 4 + 2
}

test "a report that was overdue doesn't make a long wait usual" {
  expect patience([0, 500, 500, 500]) == 2
}

test "nothing is overdue before the first report, and a cancel isn't one" {
  var backlog = Backlog()
  for ticket in 0..3 { backlog.note_offer(ticket) }
  backlog.remove(1)
  backlog.wait(1000)
  expect backlog.overdue() == 0

  backlog.note_offer(3)
  backlog.note_report(3)
  backlog.start_round()
  expect backlog.overdue() == 2
}

test "a ticket is overdue until it's reported or canceled, and then nothing is kept of it" {
  var backlog = after_waits([0])
  for ticket in 1..=3 { backlog.note_offer(ticket) }
  backlog.remove(2)
  backlog.wait(3)
  expect backlog.overdue() == 2

  backlog.note_report(3)
  expect backlog.overdue() == 1
  backlog.remove(1)
  expect backlog.overdue() == 0 and backlog.in_time.is_empty() and backlog.queue.is_empty()
}
