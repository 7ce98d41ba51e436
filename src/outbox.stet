// The folder where shots are handed off. Each appears as a folder of its own, whole or not at all.
import io
import sha256 { Sha256 }
import tasks
import ./catalog { Catalog, File, FileId }
import ./job { Shot }
import ./staging { Staging }

// Where a shot is put together. No shot can have this name.
const partial = ".recall-partial"

pub type Outbox { folder: io.Folder, _lock: io.Lock }

// What's under a shot's name before a run begins. A file that's there with other bytes isn't
// missing, since someone may have retouched it. A shot that can't be checked is something else.
pub type Found = nothing | the_shot | something_else(missing: List<FileId>)

// Fails with :busy if another run is delivering here.
pub fn Outbox.open(path: Path) -> Outbox {
  folder = io.Folder.open_or_create(path)
  outbox = Outbox { _lock: folder.lock(wait: 0s), folder }
  outbox.discard_partial()
  outbox.folder.sync()  // A killed run may not have synced its last shot's name.
  outbox
}

pub fn Outbox.look_for(self, shot: Shot, catalog: Catalog) -> Found {
  // A shot counts as delivered only if its own folder is found whole.
  claim if succeeds and result is :the_shot {
    Outbox.has_whole_shot(name: shot.name, shot: shot) returned true
  }

  // A shot that's kept private never stops the others.
  claim if fails io.Error(e) { e.reason is not :denied }

  // `open` has already looked up a name in the output folder, so a denial here is the shot's own.
  {
    if not @folder.exists(shot.name) { return :nothing }
    if @has_whole_shot(shot.name, shot, catalog) { return :the_shot }
  } catch io.Error { reason: :denied, .. } {}

  :something_else(shot.files.filter(file => @is_missing(shot.name, catalog.files[file])))
}

pub fn Outbox.deliver(self, shot: Shot, catalog: Catalog, staging: Staging) {
  // A folder gets a shot's name only after it has been read back and found whole, and synced.
  claim before io.Folder.rename_new(_, from, to, _, _) {
    from == partial
      and to == shot.name
      and last Outbox.has_whole_shot(name: partial, shot: shot) returned true
      and io.Folder.sync_tree(path: partial) returned _
  }

  claim before io.File.add { io.Folder.sync_tree never called }
  claim if succeeds { io.Folder.rename_new returned _ }

  for file in shot.files {
    path = "{partial}/{catalog.files[file].path}"
    @folder.make_folders(path.cut_last('/').0, durable: false)
    target = @folder.create_new(path, replacing: none)
    each_block(staging.read(file), block => target.add(block))
    target.close()
  }

  if not @has_whole_shot(partial, shot, catalog) { fail @folder.error(shot.name, :changed) }
  @folder.sync_tree(partial)
  @folder.rename_new(partial, shot.name)
}

pub fn Outbox.discard_partial(self) { @folder.remove_tree(partial) }

fn Outbox.has_whole_shot(self, name: Str, shot: Shot, catalog: Catalog) -> Bool {
  // Every file on the shot's list has been checked, and one that isn't cataloged can't be.
  claim if succeeds and result {
    shot.uncataloged.is_empty() and every id in shot.files {
      Outbox.has_file(name: name, file: catalog.files[id]) returned true
    }
  }

  shot.uncataloged.is_empty() and shot.files.all(file => @has_file(name, catalog.files[file]))
}

fn Outbox.has_file(self, name: Str, file: File) -> Bool {
  found = @folder.open("{name}/{file.path}") catch e {
    if e.reason is :missing | :not_folder | :is_folder | :not_file | :link { return false }
    fail e
  }

  if found.size() != file.size { return false }
  var checksum = Sha256.new()
  each_block(found, block => checksum.add(block))
  checksum.digest() == file.sha256
}

// A file that can't be seen counts as missing, which at worst costs a read of its tape.
fn Outbox.is_missing(self, name: Str, file: File) -> Bool {
  found = @folder.stat("{name}/{file.path}") catch io.Error { reason: :link | :denied, .. } { none }
  found?.kind is not some(:file)
}

// Reads a file without holding up the drives, or a Ctrl-C.
fn each_block(file: io.File, use: fn([u8]) fails io.Error) fails io.Error {
  file.read_with(block => {
    use(block)
    if not tasks.yield_now() { fail file.error(:canceled) }
  })
}
