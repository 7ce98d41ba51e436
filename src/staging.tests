import file_details
import system { FakeDisk }
import ./copies { Fault }

with Fs, Disk, FileInfo, FileControl = FakeDisk.new()

test "a failed read leaves nothing on the disk, so the next copy has its space" {
  staging = Staging.open("disk")
  expect staging.store(FileId(7), target => {
    target.add("sk?")
    fail Fault.wrong_checksum
  }) fails Fault.wrong_checksum

  expect Fs.files.is_empty()

  staging.store(FileId(7), target => target.add("sky"))
  expect staging.read(FileId(7)).read_all() == "sky".bytes
}

test "a run clears what a killed one left, and nothing else" {
  Fs.write_file("disk/.recall-staging/7", "sk")
  Fs.write_file("disk/7", "someone's")
  _staging = Staging.open("disk")
  expect Fs.files.keys() == ["disk/7"]
}

test "a second run is refused before it clears the first one's files" {
  staging = Staging.open("disk")
  staging.store(FileId(7), target => target.add("sky"))
  expect Staging.open("disk") fails io.Error { reason: :busy, .. }
  expect staging.read(FileId(7)).read_all() == "sky".bytes
}

test "a link in place of the worker's folder is refused, and what it leads to is left alone" {
  Fs.write_file("disk/art/sky", "someone's")
  file_details.make_symlink("art", "disk/.recall-staging")
  expect Staging.open("disk") fails io.Error { reason: :link, .. }
  expect io.read_text("disk/art/sky") == "someone's"
}
