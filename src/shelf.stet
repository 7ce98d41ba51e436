// The folder of tape images: the checks on it before a run, and what an error from an image means.
import io
import ./catalog { Catalog, TapeId }
import ./job { Job }

pub data Shelf {
  folder: Path,
  // The tapes whose images were no use when the run began. Any other that won't load has gone away.
  bad_from_start: Set<Text> = Set(),
}

// Why a run can't start with these tapes, a line for each reason.
pub data Refusal { reasons: List<Text> }

// What an error from an image is put down to. Only `bad_tape` says anything about what's on it.
pub type Cause = bad_tape | denied | busy | canceled

pub fn cause_of(error: io.Error) -> Cause {
  match error.reason {
    :denied => :denied
    :busy | :too_many => :busy
    :canceled => :canceled
    else => :bad_tape
  }
}

// Notes which of the job's tapes are bad, and refuses a run whose tapes are denied or aren't
// mounted. It loads none of them, and doesn't look at those that are away.
pub fn check(take folder: Path, job: Job) -> Shelf {
  shelf = survey(folder, labels_on_site(job.catalog, job.tapes()))

  // This comes second, so that an archive that's unmounted during the survey doesn't look lost.
  shelf.require_mounted(job.catalog)
  shelf
}

// Opens each of these tapes' images once. It notes the bad ones, and refuses any that are denied.
pub fn survey(take folder: Path, labels: [Text]) -> Shelf {
  var shelf = Shelf { folder }, denials = List<Text>()
  for label in labels {
    _ = shelf.open_image(label) catch e {
      match cause_of(e) {
        :bad_tape => _ = shelf.bad_from_start.add(label)
        :denied => denials.push(e.unquoted())
        :busy | :canceled => {}  // It counts as being there.
      }
    }
  }

  // If the folder itself is denied, it's named first, since that's what has to be mended.
  _ = io.open(shelf.folder) catch e {
    if cause_of(e) is :denied { denials.insert(0, e.unquoted()) }
  }

  if not denials.is_empty() { fail Refusal { reasons: denials } }
  shelf
}

// A link at this path is followed only if it stays on the shelf. Any other is denied.
pub fn Shelf.image_of(self, label: Str) -> Path { "{@folder}/{label}" }

// Fails if the image is a folder, which `io.open` alone would accept.
pub fn Shelf.open_image(self, label: Str) -> io.File {
  image = io.open(@image_of(label))
  if image.stat().kind is :folder { fail image.error(:is_folder) }
  image
}

// Without this, an archive that isn't mounted would have every file called lost. Any of the
// catalog's tapes shows that it's mounted, even one that's no use or that the job doesn't need.
fn Shelf.require_mounted(self, archive: Catalog) {
  _ = io.Folder.open_to_read(@folder)
  expected = labels_on_site(archive, archive.all_tapes())
  if expected.is_empty() or expected.any(label => @may_have(label)) { return }
  which = if archive.away.is_empty() { "tapes" } else { "tapes that aren't away" }
  fail Refusal { reasons: ["{@folder.display()} has none of the catalog's {which}"] }
}

fn Shelf.may_have(self, label: Str) -> Bool {
  io.exists(@image_of(label)) catch e {
    if cause_of(e) is :denied { true } else { fail e }
  }
}

fn labels_on_site(archive: Catalog, tapes: [TapeId]) -> List<Text> {
  tapes.filter(tape => not archive.away.has(tape)).map(tape => archive.tapes[tape])
}
