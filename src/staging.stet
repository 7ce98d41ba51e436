// The staging disk. The worker uses one folder of its own there, and touches nothing else.
import io
import ./catalog { FileId }

const own_folder = ".recall-staging"

pub type Staging { folder: io.Folder, _lock: io.Lock }

// Fails with :busy if another run has this disk. Whatever a killed run left behind is removed,
// since it would take up space that nothing has reserved.
pub fn Staging.open(disk: Path) -> Staging {
  // Opening it by its whole path would follow a link, and clear someone else's folder.
  top = io.Folder.open_or_create(disk)
  top.make_folders(own_folder)
  folder = top.subfolder(own_folder)

  staging = Staging { _lock: folder.lock(wait: 0s), folder }
  staging.clear()
  staging
}

// Stages the bytes that `fill` supplies, or nothing if it fails.
pub fn Staging.store<E>(self, file: FileId, fill: fn(io.File) fails E | io.Error)
    fails E | io.Error {
  target = @folder.create_new(name_of(file), replacing: none)
  fill(target) catch e {
    target.close()  // An open file keeps its space even when it's removed.
    @remove(file)
    fail e
  }

  target.close()
}

pub fn Staging.read(self, file: FileId) -> io.File { @folder.open(name_of(file)) }

pub fn Staging.remove(self, file: FileId) { @folder.remove(name_of(file), durable: false) }

pub fn Staging.clear(self) {
  for name in @folder.list_names() { @folder.remove(name, durable: false) }
  @sync()
}

// Keeps a power cut from bringing back the files that have been removed.
pub fn Staging.sync(self) { @folder.sync() }

fn name_of(file: FileId) -> Text { "{Int(file)}" }
