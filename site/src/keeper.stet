// The copy of the world that the browser keeps. It's one file, which is replaced whole or not at all.
import ./island_file { Snapshot }

const world_key = "island"
const time_between_tries = 2s
const time_to_say_unreadable = 10s

// The newest copy, until it's on its way to the disk.
var waiting: File? = none
var has_failed = false

// Storage that was refused as the page opened may have an island in it, which nobody has seen.
var may_hide_an_island = false

pub live notice: Str? = if say_unreadable.running {
  "The kept island couldn't be read."
} else if @has_failed {
  "This island isn't being kept. Save it to a file from the chart."
} else {
  none
}

pub fn load() -> Snapshot? {
  match await Storage.get_file(world_key) {
    :found(file) => {
      snapshot = await island_file.read_file(file)
      if snapshot is none { say_unreadable() }
      return snapshot
    }
    :failed(_) => (@has_failed, @may_hide_an_island) = (true, true)
    :missing => {}
  }

  none
}

// Its time starts once the tab is seen.
action say_unreadable() {
  skip if running

  _ = await Window.next_frame()
  await sleep(time_to_say_unreadable)
}

pub fn keep(file: File) { @waiting = file }

// The viewer has said yes to losing the kept island, by emptying the sea or opening a file.
pub fn give_up_the_old_island() { @may_hide_an_island = false }

task store_copies {
  loop {
    await until @waiting is not none
    file = @waiting.take() else never
    @has_failed = not await store(file)
    if @has_failed {
      if @waiting is none { @waiting = file }
      await sleep(time_between_tries)
    }
  }
}

fn store(file: File) -> Bool {
  if @may_hide_an_island {
    if await Storage.get_file(world_key) is not :missing { return false }
    @may_hide_an_island = false
  }

  await Storage.set_file(world_key, file)
}
