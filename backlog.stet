// Follows one option's pending tickets, and judges which of them are overdue.
//
// The reports so far are a fair guide to a ticket that's taking the usual time, but not to one that
// takes longer. It may be late because of its outcome, like a sale that waits to be shipped, or may
// never be reported at all.

must only panic explicitly

import ./tally { Tally }

// How many standard deviations above the mean a wait can be. With fewer, reports that merely come
// at uneven times would often look overdue. With more, a late sale would take longer to notice.
const leeway = 4.0

// The extra rounds that any ticket gets, since equal waits leave no leeway.
const grace = 2.0

pub type Backlog {
  pub readonly has_had_overdue: Bool = false,
  round: F64 = 0.0,
  // The tickets that are still in time, each with the round of its offer.
  in_time: Map<Int, F64> = Map(),
  // The same tickets, oldest first. A settled one stays until it reaches the front.
  queue: Deque<Int> = Deque(),
  overdue_tickets: Set<Int> = Set(),
  // How many rounds each report took. Overdue ones are left out, or they'd come to look usual.
  waits: Tally,
}
  claim @has_had_overdue or @overdue_tickets.is_empty()

pub fn Backlog.new() -> Backlog { Backlog { waits: Tally() } }

pub fn Backlog.overdue(self) -> Size { @overdue_tickets.size }

// A ticket that becomes overdue stays so until it's settled.
pub fn Backlog.start_round(edit self) {
  claim @has_had_overdue == (old @has_had_overdue or @overdue() > 0)

  @round += 1.0
  while @queue.first() is some(ticket) {
    decreases @queue.size

    if @in_time.get(ticket) is some(offered) {
      if not @is_too_long(@round - offered) { break }
      @overdue_tickets.add(ticket)
      @has_had_overdue = true
    }

    @in_time.swap_remove(ticket)
    @queue.pop_front()
  }
}

fn Backlog.is_too_long(self, wait: F64) -> Bool {
  @waits.mean() is some(usual) and wait > usual + leeway * @waits.deviation() + grace
}

pub fn Backlog.note_offer(edit self, ticket: Int) {
  @in_time[ticket] = @round
  @queue.push_back(ticket)
}

pub fn Backlog.note_report(edit self, ticket: Int) {
  if @in_time.get(ticket) is some(offered) { @waits.add(@round - offered) }
  @remove(ticket)
}

pub fn Backlog.remove(edit self, ticket: Int) {
  @in_time.swap_remove(ticket)
  @overdue_tickets.swap_remove(ticket)
}
