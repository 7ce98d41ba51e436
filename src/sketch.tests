// Small archives for tests, from a shorthand. "A: sky cel; B: sky" is two tapes and their files in
// order, or two shots and their files. A file holds its own name, so that's also its size.
import codec
import random
import sha256
import ./catalog
import ./job { Job }

pub fn lists_of(sketch: Str) -> List<(Text, List<Text>)> {
  var lists = List<(Text, List<Text>)>()
  for part in sketch.split(';') {
    (name, some(files)) = part.cut(':') else continue
    lists.push((name.trim(), files.words().map(word => "{word}")))
  }

  lists
}

pub fn catalog_of(tapes: Str) -> Text {
  var text = "file,size,sha256,tape,offset\n"
  for (tape, files) in lists_of(tapes) {
    var offset = 0
    for file in files {
      text += "{file},{file.size},{codec.hex(sha256.sha256(file))},{tape},{offset}\n"
      offset += file.size
    }
  }

  text
}

pub fn shot_list_of(shots: Str) -> Text {
  var text = "shot,file\n"
  for (shot, files) in lists_of(shots) {
    for file in files { text += "{shot},{file}\n" }
  }

  text
}

// "V W" is two tapes that are away.
pub fn vault_list_of(away: Str) -> Text { "tape\n{away.replace(" ", "\n")}" }

pub fn job_of(tapes: Str, shots: Str, away: Str = "") -> Job {
  var archive = catalog.parse(catalog_of(tapes))
  archive.mark_away(vault_list_of(away))
  job.parse(archive, shot_list_of(shots))
}

// Anything from none of these tapes to all of them.
pub fn random_away(edit rng: random.Rng, tapes: Str) -> Text {
  odds = 1 + rng.below(4)
  lists_of(tapes).map(((label, _)) => "{label}").filter(_ => rng.below(odds) == 0).join(" ")
}

// It draws from only ten files, so that the lists overlap.
pub fn random_sketch(edit rng: random.Rng, lists: Size, longest: Size) -> Text {
  names = ["a", "b", "c", "d", "ee", "ff", "gg", "hhh", "iii", "jjjjj"]
  var sketch = ""
  for list in 0..lists {
    sketch += "; n{list}:"
    for _ in 0..=rng.below(longest) { sketch += " {names[rng.below(names.size)]}" }
  }

  sketch
}
