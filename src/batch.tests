import system { FakeDisk }
import ./input_name

with Fs, Disk, FileInfo, FileControl = FakeDisk.new()

// For each file that arrives while a folder is being listed, whether that listing has it.
type Arrivals = List<Bool> where it.size <= 5
type Listings = List<Arrivals> where 1 <= it.size <= 5
type Few = Int where 0 <= it <= 3

fn file_name(number: Int) -> Text { "{number.zero_pad(3)}.jsonl" }

test "whatever a listing misses as files arrive in order, a run takes them up with no gap" (
  waiting: Few,
  listings: Listings,
  has_read_a_later_name: Bool,
  has_sources: Bool,
) {
  source = if has_sources { "east" } else { unnamed }
  var batch = Batch { state: Checkpoint.new(policy.defaults, source), checkpoint_every: none }
  var arrived = List.filled_by(waiting, number => file_name(number)), old_files = List<Text>()
  if has_read_a_later_name {
    old_files.push("z.jsonl")
    batch.state.finish(Input { name: input_name.of(source, "z.jsonl") })
  }

  // Files never stop arriving, so a run that waits for a quiet listing uses all of these up.
  most_listings = 20
  for turn in 0..most_listings {
    var listed = copy arrived
    for is_listed in listings[turn % listings.size] + [true] {
      if is_listed { listed.push(file_name(arrived.size)) }
      arrived.push(file_name(arrived.size))
    }

    Fs.list.answer_next(:ok(listed + old_files))
  }

  unread = batch.find_backlog("in", 0).unread.map(input => input.name)
  expect unread == arrived.first_items(unread.size).map(file => input_name.of(source, file))
  expect unread.size >= waiting and Fs.list.calls.size < most_listings

  // stet warns of answers that are left over.
  while Fs.list.calls.size < most_listings { _ = inbox.list("in") }
}
