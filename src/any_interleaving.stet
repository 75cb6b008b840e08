// Proves that it doesn't matter how the sources' heartbeats interleave, which rule 10 in NOTES.md
// rests on. The program never runs this.
import ./heartbeat { Heartbeat }
import ./tracker { Tracker }

pub data Sent { from: Size, beat: Heartbeat }

// Gives two trackers a heartbeat from each of two sources, in opposite orders. Each heartbeat is
// late in both or in neither, as many are accepted, and the trackers are left the same. Any
// interleaving can be made from any other by such swaps.
pub fn can_be_swapped(start: Tracker, a: Sent, b: Sent) -> Bool {
  require a.from != b.from and a.from < start.sources.size and b.from < start.sources.size
  claim result

  var one = copy start, other = copy start
  a_first = one.admit(a.from, a.beat)
  b_second = one.admit(b.from, b.beat)
  b_first = other.admit(b.from, b.beat)
  a_second = other.admit(a.from, a.beat)

  (a_first == :late) == (a_second == :late)
    and (b_first == :late) == (b_second == :late)
    and Int(a_first == :accepted) + Int(b_second == :accepted)
      == Int(b_first == :accepted) + Int(a_second == :accepted)
    and one == other
    and one.sources.map(source => source.waiting.entry_list())
      == other.sources.map(source => source.waiting.entry_list())
}
