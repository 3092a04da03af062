// Snapshots. The examples of each other topic have a file in tests/.

import random
import ./core/samples { crisis, no, wants, yes }
import ./core/times { at }
import ./tests/office { Office, hourly_office, office_with_a_move }

test "a restored negotiator carries on where it left off" {
  var office = office_with_a_move(sync_until: 12)
  office.hears_all([yes(1, "ann"), yes(1, "bob"), no(2, "cyd"), yes(3, "ann")])

  snapshot = office.desk.snapshot()
  var restored = Office { desk: Negotiator.restore(snapshot), now: office.now }
  expect restored.desk == office.desk
  expect restored.hears(yes(3, "cyd")) == [
    "confirm sync 11:00 ann cyd #3 from 9:00",
    "release sync 9:00 ann cyd #0",
    "confirm board 9:00 ann bob #1 over sync",
  ]
  expect Negotiator.restore(snapshot[..snapshot.size - 1]) fails :invalid_snapshot
}

// This was written before a snapshot was tested against the rules on numbers and clashes.
const old_snapshot: [u8] = embed "golden/move_under_way.snapshot"

test "a snapshot from an earlier version still carries on" {
  var restored = Office { desk: Negotiator.restore(old_snapshot), now: at(0) }
  expect restored.hears(yes(3, "cy")) == [
    "confirm sync 11:00 ann cy #3 from 9:00",
    "release sync 9:00 ann cy #0",
    "confirm board 9:00 ann bob #1 over sync",
  ]
}

test "a snapshot that would reuse a number, or holds someone twice, is refused" {
  var office = hourly_office(1), other = hourly_office(1)
  _ = office.hears(wants("board", "ann"))
  _ = other.hears(wants("chat", "bob"))
  _ = other.hears(wants("sync", "ann"))
  if each(false, true) {
    office.desk.holds_placed = 0
  } else {
    office.desk.holds_placed = 2
    office.desk.meetings.push(other.desk.meetings[1])
  }

  // That goes for an earlier version's too, which has no checksum.
  expect Negotiator.restore(
    each(office.desk.snapshot(), bytes.encode(office.desk))
  ) fails :invalid_snapshot
}

test "a snapshot is refused if any bit is flipped, it's cut short or a byte is added" {
  whole = office_with_a_move([yes(1, "ann")]).desk.snapshot()
  for position in 0..whole.size {
    expect Negotiator.restore(whole[..position]) fails :invalid_snapshot
    for bit in 0..8 {
      var flipped = copy whole
      flipped[position] ^= u8(1 << bit)
      expect Negotiator.restore(flipped) fails :invalid_snapshot
    }
  }

  for byte in 0..256 {
    expect Negotiator.restore(whole + [u8(byte)]) fails :invalid_snapshot
  }
}

// The last version without a checksum wrote this of the same move, once ann had accepted the board.
const snapshot_without_checksum: [u8] = embed "golden/without_checksum.snapshot"

test "a whole snapshot goes on waiting for the same answers, with or without a checksum" {
  snapshot =
    each(office_with_a_move([yes(1, "ann")]).desk.snapshot(), copy snapshot_without_checksum)
  var office = Office { desk: Negotiator.restore(snapshot) }
  for reply in [yes(2, "ann"), yes(2, "cyd")] { expect office.hears(reply) == [] }
  expect office.hears(yes(1, "bob")) == [
    "confirm sync 10:00 ann cyd #2 from 9:00",
    "release sync 9:00 ann cyd #0",
    "confirm board 9:00 ann bob #1 over sync",
  ]
}

// What storage may do to the bytes between two positions.
type Damage = dropped | doubled | filled(u8) | replaced(List<u8>) | left_from_an_older_one

fn Damage.done_to(self, whole: [u8], start: Int, end: Int) -> List<u8> {
  middle: List<u8> = match self {
    :dropped => []
    :doubled => concat([whole[start..end], whole[start..end]])
    :filled(byte) => List.filled(end - start, byte)
    :replaced(others) => copy others
    :left_from_an_older_one =>
      copy snapshot_without_checksum.first_items(end).last_items(end - start)
  }

  concat([whole[..start], middle, whole[end..]])
}

test "a snapshot restores just if it's as it was written" (seed: Int, damage: Damage) {
  var office = office_with_a_move([yes(1, "ann")]), rng = random.new(seed)
  for event in [yes(1, "bob"), yes(2, "cyd"), crisis("cyd"), Event.abandon("board")] {
    if rng.below(2) == 0 { _ = office.hears(event) }
  }

  whole = office.desk.snapshot()
  expect Negotiator.restore(whole) == office.desk

  start = 1 + rng.below(whole.size - 1)
  end = start + 1 + rng.below(whole.size - start)
  for (from, to) in [(start, start + 1), (start, end), (0, start), (end, whole.size)] {
    stored = damage.done_to(whole, from, to)
    if stored != whole { expect Negotiator.restore(stored) fails :invalid_snapshot }
  }
}
