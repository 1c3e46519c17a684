// The copy of the world that the browser keeps. It's one file, which is replaced whole or not at
// all.
import browser
import ./island_file
import ./snapshot { Snapshot }

const world_key = "island"
const rank_key = "newest-tab"
const time_between_tries = 2s

// The newest copy, until it's on its way to the disk.
var waiting: File? = none
var has_failed = false

// What was kept before this visit. Storage that hasn't answered, or was refused, may have an island
// in it which nobody has seen.
type OldIsland = unseen | unreadable | replaceable

var old_island = OldIsland.unseen

// Each tab ranks above all that were opened before it, and only the highest does the keeping.
var rank = new_rank()
var is_outranked = false

pub live notice: Str? = if @old_island == :unreadable and not @is_outranked {
  "The kept island couldn't be read. Nothing is kept until you empty the sea."
} else if @has_failed or @is_outranked {
  "This island isn't being kept. Save it to a file from the chart."
} else {
  none
}

pub fn load() -> Snapshot? {
  // The last tab may be replacing the copy just now, so one failure isn't enough to give up on it.
  if await Storage.get_file(world_key) is :found(first_try) {
    snapshot = await island_file.read_file(first_try)
    if snapshot is not none {
      allow_replacing()
      return snapshot
    }
  }

  match await Storage.get_file(world_key) {
    :found(file) => {
      snapshot = await island_file.read_file(file)
      if snapshot is none { @old_island = :unreadable } else { allow_replacing() }
      return snapshot
    }
    :failed(_) => @has_failed = true
    :missing => allow_replacing()
  }

  none
}

pub fn keep(file: File) {
  if @old_island != :unreadable { @waiting = file }
}

// The viewer has said yes to losing the kept island, by emptying the sea or opening a file.
pub fn give_up_the_old_island() { allow_replacing() }

fn allow_replacing() { @old_island = :replaceable }
fn may_replace() -> Bool { @old_island == :replaceable }

task store_copies {
  loop {
    await until @waiting is not none
    file = @waiting.take() else never
    @has_failed = not await store(file)
    if @has_failed {
      if @waiting is none { @waiting = file }
      await sleep(time_between_tries)
    }
  }
}

pub fn store(file: File) -> Bool {
  claim before Storage.set_file(_, _) { last is_the_newest_tab returned true }
  claim before Storage.set_file(_, _) { last may_replace returned true }

  if @old_island == :unseen and await Storage.get_file(world_key) is :missing { allow_replacing() }
  may_replace() and is_the_newest_tab() and await Storage.set_file(world_key, file)
}

// ## Which tab does the keeping

fn highest_rank() -> Size {
  Size.of(Storage.get(:local, rank_key)?.to_int() else 0) else 0
}

// The clock orders the tabs that found no room for their ranks, and the dice those that open at
// once.
fn new_rank() -> Int {
  max(Clock.now().ms() * 1000 + Random.below(1000), highest_rank() + 1)
}

// It also tells the older tabs, and is false if it can't.
fn is_the_newest_tab() -> Bool {
  highest = highest_rank()
  if highest > @rank { @is_outranked = true }
  not @is_outranked and (highest == @rank or Storage.set(:local, rank_key, "{@rank}"))
}

// A message gets through when storage is full, and a stored rank reaches a tab that was frozen.
task watch_for_newer_tabs {
  tabs = BroadcastChannel(rank_key)
  tabs.on_message(event => {
    if event.data?.as_text()?.to_int() is some(other) and other > @rank { @is_outranked = true }
  })

  tabs.post_message("{@rank}")
  loop {
    _ = is_the_newest_tab()
    await sleep(time_between_tries)
  }
}
