// The copy of the world that the browser keeps. It's one file, which is replaced whole or not at
// all.
import ./island_file { Snapshot }

const world_key = "island"

// The newest copy, until it's on its way to the disk.
var waiting: File? = none

pub fn load() -> Snapshot? {
  :found(file) = await Storage.get_file(world_key) else return none
  await island_file.read_file(file)
}

pub fn keep(file: File) { @waiting = file }

task store_copies {
  loop {
    await until @waiting is not none
    file = @waiting.take() else never
    _ = await Storage.set_file(world_key, file)
  }
}
