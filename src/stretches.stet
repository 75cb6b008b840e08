// The parts of a title that a viewer has seen.
must only panic explicitly

import bytes { Bytes }
import ./heartbeat { Position }

// The milliseconds of a title from `from` up to, but not including, `to`.
pub data Stretch { from: Position, to: Position } where from < to
pub Stretch is Bytes

pub spec fn covers(stretches: [Stretch], position: Int) -> Bool {
  any stretch in stretches { stretch.from <= position < stretch.to }
}

// The stretches are in order, with something unseen between each and the next.
pub spec fn are_apart(stretches: [Stretch]) -> Bool {
  every i in 1..stretches.size { stretches[i - 1].to < stretches[i].from }
}

// Adds a stretch. One that starts in the last, or at its end, is joined to it, so steady playback
// takes no more room.
pub fn add(edit stretches: List<Stretch>, new: Stretch) {
  claim every position: Int {
    covers(stretches, position)
      == (covers(old stretches, position) or new.from <= position < new.to)
  }

  if stretches.last() is some(last) and last.from <= new.from <= last.to {
    stretches[stretches.size - 1] = Stretch { from: last.from, to: max(last.to, new.to) }
  } else {
    stretches.push(new)
  }
}

// Returns the same parts of the title, in order, and with none of them listed twice.
pub fn merged(stretches: [Stretch]) -> List<Stretch> {
  claim every position: Int { covers(result, position) == covers(stretches, position) }
  claim are_apart(result)

  in_order = stretches.sorted_by(stretch => stretch.from)
  var joined = List<Stretch>()
  for done, stretch in in_order {
    invariant every position: Int {
      covers(joined, position) == covers(in_order[..done], position)
    }

    invariant are_apart(joined)
    invariant if joined.last() is some(last) {
      every later in in_order[done..] { last.from <= later.from }
    }

    add(edit joined, stretch)
  }

  joined
}

// How many of the milliseconds before `end` are covered.
pub spec fn covered_ms(stretches: [Stretch], end: Int) -> Int {
  range_list(0, end).count(position => covers(stretches, position))
}

// Once stretches have been merged, their lengths count each millisecond once.
pub proof fn lengths_add_up(joined: [Stretch], stretches: [Stretch], end: Int) {
  require are_apart(joined), every stretch in joined { stretch.to <= end }
  require every position: Int { covers(joined, position) == covers(stretches, position) }
  require end <= Int.max_value()
  claim joined.sum(stretch => stretch.to - stretch.from) == covered_ms(stretches, end)

  apart_lengths_add_up(joined, end)
}

proof fn apart_lengths_add_up(joined: [Stretch], end: Int) {
  require are_apart(joined), every stretch in joined { stretch.to <= end }
  claim joined.sum(stretch => stretch.to - stretch.from) == covered_ms(joined, end)

  if joined.last() is some(last) {
    spec others = joined[..joined.size - 1]
    prove every stretch in others { stretch.to < last.from }
    apart_lengths_add_up(others, last.from)
    prove range_list(last.from, last.to).count(position => covers(joined, position))
      == last.to - last.from
    prove range_list(last.to, end).count(position => covers(joined, position)) == 0
  }
}
