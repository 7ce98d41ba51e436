// The folder where shots are handed off. Each appears as a folder of its own, whole or not at all.
import io
import sha256 { Sha256 }
import tasks
import ./catalog { Catalog, File }
import ./job { Shot }
import ./staging { Staging }

// Where a shot is put together. No shot can have this name.
const partial = ".recall-partial"

pub type Outbox { folder: io.Folder, _lock: io.Lock }

// What's under a shot's name before a run begins.
pub type Found = nothing | the_shot | something_else

// Fails with :busy if another run is delivering here.
pub fn Outbox.open(path: Path) -> Outbox {
  folder = io.Folder.open_or_create(path)
  outbox = Outbox { _lock: folder.lock(wait: 0s), folder }
  outbox.discard_partial()
  outbox.folder.sync()  // A killed run may not have synced its last shot's name.
  outbox
}

pub fn Outbox.look_for(self, shot: Shot, catalog: Catalog) -> Found {
  if not @folder.exists(shot.name) { return :nothing }
  if @has_whole_shot(shot.name, shot, catalog) { :the_shot } else { :something_else }
}

pub fn Outbox.deliver(self, shot: Shot, catalog: Catalog, staging: Staging) {
  // A folder gets a shot's name only after it has been read back and found whole, and synced.
  claim before io.Folder.rename_new(_, _, _, _, _) {
    last Outbox.has_whole_shot returned true and io.Folder.sync_tree returned _
  }

  claim if succeeds { io.Folder.rename_new returned _ }

  for file in shot.files {
    path = "{partial}/{catalog.files[file].path}"
    @folder.make_folders(path.cut_last('/').0, durable: false)
    target = @folder.create_new(path, replacing: none)
    each_block(staging.read(file), block => target.add(block))
    target.close()
  }

  if not @has_whole_shot(partial, shot, catalog) { fail @folder.error(shot.name, :changed) }
  @folder.sync_tree(partial)
  @folder.rename_new(partial, shot.name)
}

pub fn Outbox.discard_partial(self) { @folder.remove_tree(partial) }

fn Outbox.has_whole_shot(self, name: Str, shot: Shot, catalog: Catalog) -> Bool {
  shot.uncataloged.is_empty() and shot.files.all(file => @has_file(name, catalog.files[file]))
}

fn Outbox.has_file(self, name: Str, file: File) -> Bool {
  found = @folder.open("{name}/{file.path}") catch e {
    if e.reason is :missing | :not_folder | :is_folder | :not_file | :link { return false }
    fail e
  }

  if found.size() != file.size { return false }
  var checksum = Sha256.new()
  each_block(found, block => checksum.add(block))
  checksum.digest() == file.sha256
}

// Reads a file without holding up the drives, or a Ctrl-C.
fn each_block(file: io.File, use: fn([u8]) fails io.Error) fails io.Error {
  file.read_with(block => {
    use(block)
    if not tasks.yield_now() { fail file.error(:canceled) }
  })
}
