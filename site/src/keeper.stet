// The copy of the world that the browser keeps. It's one file, which is replaced whole or not at
// all.
import browser
import ./island_file
import ./snapshot { Snapshot }

const world_key = "island"
const rank_key = "newest-tab"
const time_between_tries = 2s

// The newest copy, until it's on its way to the disk.
var waiting: File? = none
var has_failed = false

// What was kept before this visit. Storage that hasn't answered, or was refused, may have an island
// in it which nobody has seen.
type OldIsland = unseen | unreadable | replaceable

var old_island = OldIsland.unseen

// Each tab ranks above all that were opened before it, and only the highest does the keeping.
var rank = new_rank()
var is_outranked = false

pub live notice: Str? = if @old_island == :unreadable and not @is_outranked {
  "The kept island couldn't be read. Nothing is kept until you empty the sea."
} else if @has_failed or @is_outranked {
  "This island isn't being kept. Save it to a file from the chart."
} else {
  none
}

// ## Loading

type Reading = island(Snapshot) | nothing_kept | not_an_island | refused

pub fn load() -> Snapshot? {
  // The last tab may be replacing the copy just now, so one failure isn't enough to give up on it.
  var reading = await read_the_copy()
  if reading is not :island(_) { reading = await read_the_copy() }
  match take reading {
    :island(snapshot) => {
      allow_replacing()
      return snapshot
    }
    :nothing_kept => allow_replacing()
    :not_an_island => @old_island = :unreadable
    :refused => @has_failed = true
  }

  none
}

fn read_the_copy() -> Reading {
  match await Storage.get_file(world_key) {
    :found(file) => :island(await island_file.read_file(file) else return :not_an_island)
    :missing => :nothing_kept
    :failed(_) => :refused
  }
}

// ## Leave to replace the old island

// A claim can speak of calls, but not of a var. So `old_island` becomes replaceable only here, and
// app.stet claims what has to come first.
fn allow_replacing() { @old_island = :replaceable }
fn may_replace() -> Bool { @old_island == :replaceable }

// The viewer has said yes to losing it. This way of giving leave has a name of its own so that
// app.stet can claim that only emptying the sea and opening a file take it.
pub fn give_up_the_old_island() { allow_replacing() }

// ## Storing

pub fn keep(file: File) { @waiting = file }

task store_copies {
  loop {
    await until @waiting is not none
    file = @waiting.take() else never
    @has_failed = await store(file) == :failed
    if @has_failed {
      if @waiting is none { @waiting = file }
      await sleep(time_between_tries)
    }
  }
}

// A copy that's withheld isn't tried again, since only a yes can help, and that brings a new world.
type Outcome = stored | withheld | failed

// app.stet claims that nothing else writes the copy, so these checks guard every write.
fn store(file: File) -> Outcome {
  claim before Storage.set_file(_, _) { last is_the_newest_tab returned true }
  claim before Storage.set_file(_, _) { last may_replace returned true }

  if @old_island == :unseen and await Storage.get_file(world_key) is :missing { allow_replacing() }
  if not may_replace() {
    return if @old_island == :unreadable { :withheld } else { :failed }
  }

  if is_the_newest_tab() and await Storage.set_file(world_key, file) { :stored } else { :failed }
}

// ## Which tab does the keeping

fn highest_rank() -> Size {
  Size.of(Storage.get(:local, rank_key)?.to_int() else 0) else 0
}

// The clock orders the tabs that found no room for their ranks, and the dice those that open at
// once.
fn new_rank() -> Int {
  max(Clock.now().ms() * 1000 + Random.below(1000), highest_rank() + 1)
}

// It also tells the older tabs, and is false if it can't.
fn is_the_newest_tab() -> Bool {
  highest = highest_rank()
  if highest > @rank { @is_outranked = true }
  not @is_outranked and (highest == @rank or Storage.set(:local, rank_key, "{@rank}"))
}

// A message gets through when storage is full, and a stored rank reaches a tab that was frozen.
task watch_for_newer_tabs {
  tabs = BroadcastChannel(rank_key)
  tabs.on_message(event => {
    if event.data?.as_text()?.to_int() is some(other) and other > @rank { @is_outranked = true }
  })

  tabs.post_message("{@rank}")
  loop {
    _ = is_the_newest_tab()
    await sleep(time_between_tries)
  }
}
