import file_details
import system { FakeDisk }
import ./job { Job }
import ./sketch { job_of }

with Fs, Disk, FileInfo, FileControl = FakeDisk.new()

const sky_id = FileId(0)
const cel_id = FileId(1)

fn one_shot() -> Job { job_of("A: bg/sky cel", "c1: bg/sky cel") }

fn deliver_with(cel: Str) {
  Job { catalog, shots } = one_shot()
  staging = Staging.open("disk")
  staging.store(shots[0].files[0], target => target.add("bg/sky"))
  staging.store(shots[0].files[1], target => target.add(cel))
  Outbox.open("out").deliver(shots[0], catalog, staging)
}

fn found() -> Found {
  Job { catalog, shots } = one_shot()
  Outbox.open("out").look_for(shots[0], catalog)
}

test "a shot is delivered as a folder, with nothing from a killed run in it" {
  Fs.write_file("out/.recall-partial/stale", "x")
  expect found() == :nothing
  deliver_with("cel")
  expect io.list_names("out") == ["c1"] and io.list_names("out/c1") == ["bg", "cel"]
  expect io.read_text("out/c1/bg/sky") == "bg/sky"
  expect found() == :the_shot
}

test "a file that was damaged on the staging disk isn't delivered" {
  expect deliver_with(each("ce", "ceI")) fails io.Error { reason: :changed, .. }
  expect found() == :nothing
}

test "anything else under the shot's name is noticed, and never replaced" {
  path = each("out/c1", "out/c1/bg", "out/c1/bg/sky", "out/c1/bg/sky/deeper")
  Fs.write_file(path, "edited")
  missing: List<FileId> = if path == "out/c1/bg/sky" { [cel_id] } else { [sky_id, cel_id] }
  expect found() == :something_else(missing)
  expect deliver_with("cel") fails io.Error { reason: :exists, .. }
  expect io.read_text(system.any_path(path)) == "edited"
}

test "a delivered shot isn't whole once its list has gained a file, cataloged or not" {
  deliver_with("cel")
  Job { catalog, shots } = job_of("A: bg/sky cel sea", "c1: bg/sky cel {each("sea", "moon")}")
  expect Outbox.open("out").look_for(shots[0], catalog) is :something_else(_)
}

test "nothing vouches for a file that isn't cataloged, even if the folder has one by that name" {
  deliver_with("cel")
  Job { catalog, shots } = job_of("A: bg/sky", "c1: bg/sky cel")
  expect Outbox.open("out").look_for(shots[0], catalog) is :something_else(_)
}

test "a link to the right bytes isn't the file" {
  deliver_with("cel")
  io.rename("out/c1/cel", "out/elsewhere")
  file_details.make_symlink("../elsewhere", "out/c1/cel")
  expect found() == :something_else([cel_id])
}

test "a file behind a link or in a closed folder is missing, and doesn't stop the run" {
  Job { catalog, shots } = job_of("A: bg/sky cel", "c1: cel bg/sky")
  Fs.write_file("out/c1/cel", "retouched")
  if each(true, false) {
    file_details.make_symlink(".", "out/c1/bg")
  } else {
    Fs.write_file("out/c1/bg/sky", "bg/sky")
    Fs.denied = ["out/c1/bg"]
  }

  expect Outbox.open("out").look_for(shots[0], catalog) == :something_else([sky_id])
}

test "a delivered file that's denied is something else, but any other error is trouble" {
  deliver_with("cel")
  Disk.read_at_yielding.answer_next(:failed(:denied))
  expect found() == :something_else([])

  Disk.read_at_yielding.answer_next(:failed(:other))
  expect found() fails io.Error { reason: :other, .. }

  Fs.denied = ["out/c1/cel"]
  expect found() == :something_else([cel_id])
}

test "a shot that's found after a kill still exists after a power cut" {
  // This is what's left by a run that was killed before it had synced the shot's name.
  deliver_with("cel")
  io.rename("out/c1", "out/{partial}")
  io.rename("out/{partial}", "out/c1", durable: false)

  expect found() == :the_shot
  Disk.restart(each(0..10))
  expect found() == :the_shot
}

test "a cancel stops a long file partway" {
  Fs.write_file("long", List.filled(4 << 20, u8(0)))
  var blocks = 0
  expect tasks.limit_waits(1s, () => each_block(io.open("long"), _ => {
    blocks += 1
    _ = tasks.sleep(2s)
  })) fails io.Error { reason: :canceled, .. }

  expect blocks == 1
}
