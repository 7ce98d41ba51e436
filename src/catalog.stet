// The archive's catalog, which says what each file holds and where its copies are.
import codec
import csv
import ./rows { FilePath, Mistake, Name }

pub type FileId = index of Catalog.files
pub type TapeId = index of Catalog.tapes

// Where one copy of a file starts, in bytes from the beginning of its tape.
pub data Location { tape: TapeId, offset: Size }

pub data File { path: Text, size: Size, sha256: List<u8>, copies: List<Location> }

pub type Catalog {
  pub readonly files: List<File> = [],
  pub readonly tapes: List<Text> = [],     // their labels
  pub readonly away: Set<TapeId> = Set(),  // the tapes that are in the vault
  file_ids: Map<Text, FileId> = Map(),
  tape_ids: Map<Text, TapeId> = Map(),
}

// One copy of a file.
data Row { file: FilePath, size: Size, sha256: Text, tape: Name, offset: Size }
Row is csv.Csv

// One tape that's away.
data VaultRow { tape: Name }
VaultRow is csv.Csv

pub fn parse(text: Str) -> Catalog {
  var catalog = Catalog {}
  rows.each_row<Row>(text, row => catalog.add(row))
  catalog
}

pub fn Catalog.mark_away(edit self, vault_list: Str) {
  rows.each_row<VaultRow>(vault_list, row => {
    tape = @tape_ids.get(row.tape) else fail Mistake { message: "{row.tape} isn't in the catalog" }
    _ = @away.add(tape)
  })
}

pub fn Catalog.find(self, path: Str) -> FileId? { @file_ids.get(path) }

pub fn Catalog.all_tapes(self) -> List<TapeId> { @tape_ids.values() }

// The file's copies on tapes that aren't away.
pub fn Catalog.copies_on_site(self, file: FileId) -> List<Location> {
  @files[file].copies.filter(location => not @away.has(location.tape))
}

fn Catalog.add(edit self, row: Row) {
  sha256 = parse_sha256(row.sha256) else fail Mistake { message: "sha256 must be 64 hex digits" }
  if not @tape_ids.has(row.tape) {
    @tapes.push(row.tape)
    @tape_ids[row.tape] = TapeId.at(@tapes, @tapes.size - 1)
  }

  if not @file_ids.has(row.file) {
    @files.push(File { path: row.file, size: row.size, sha256, copies: [] })
    @file_ids[row.file] = FileId.at(@files, @files.size - 1)
  }

  location = Location { tape: @tape_ids[row.tape], offset: row.offset }
  edit file = @files[@file_ids[row.file]]
  if file.size != row.size or file.sha256 != sha256 {
    fail Mistake { message: "an earlier copy of {row.file} has another size or sha256" }
  }

  _ = file.copies.push_unique(location)
}

fn parse_sha256(hex: Str) -> List<u8>? {
  if hex.size == 64 { codec.from_hex(hex) } else { none }
}
