// Lists the option once, and counts the rounds that it can then miss and still be expected.
fn Presence.next_wait(edit self) -> Int {
  @note_round(true, true)
  var missed = 0
  loop {
    @note_round(false, true)
    if not @is_expected() { return missed }
    missed += 1
  }
}

test "an option is expected once it's listed, and through the next ten rounds" {
  var presence = Presence()
  presence.note_round(false, true)
  expect not presence.is_expected()
  expect presence.next_wait() == 10
}

test "rounds in which nothing fits don't count toward the wait" {
  var presence = Presence()
  presence.note_round(true, true)
  for _ in 0..100 { presence.note_round(false, false) }
  expect presence.is_expected()
}

test "the wait doubles each time that an option returns late, however late that is" {
  var presence = Presence()
  expect presence.next_wait() == 10
  for _ in 0..5000 { presence.note_round(false, true) }
  expect presence.next_wait() == 20 and presence.next_wait() == 40
}

test "returning in time doesn't lengthen the wait" {
  var presence = Presence()
  for round in 0..100 { presence.note_round(round % 11 == 0, true) }
  expect presence.next_wait() == 10
}

test "the frequency counts every round since an option was first listed" {
  var presence = Presence()
  for _ in 0..50 { presence.note_round(false, true) }
  expect presence.frequency() == 0.0

  for round in 0..100 { presence.note_round(round % 4 == 0, round % 2 == 0) }
  expect presence.frequency() == 0.25
}
