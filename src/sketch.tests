// Small archives for tests, from a shorthand. "A: sky cel; B: sky" is two tapes and their files in
// order, or two shots and their files. A file holds its own name, so that's also its size.
import codec
import random
import sha256
import ./catalog
import ./job { Job }

pub fn lists_of(sketch: Str) -> List<(Text, List<Text>)> {
  var lists = List<(Text, List<Text>)>()
  for part in sketch.split(';') {
    (name, some(files)) = part.cut(':') else continue
    lists.push((name.trim(), files.words().map(word => "{word}")))
  }

  lists
}

pub fn catalog_of(tapes: Str) -> Text {
  var text = "file,size,sha256,tape,offset\n"
  for (tape, files) in lists_of(tapes) {
    var offset = 0
    for file in files {
      text += "{file},{file.size},{codec.hex(sha256.sha256(file))},{tape},{offset}\n"
      offset += file.size
    }
  }

  text
}

pub fn shot_list_of(shots: Str) -> Text {
  var text = "shot,file\n"
  for (shot, files) in lists_of(shots) {
    for file in files { text += "{shot},{file}\n" }
  }

  text
}

pub fn job_of(tapes: Str, shots: Str) -> Job {
  job.parse(catalog.parse(catalog_of(tapes)), shot_list_of(shots))
}

// It draws from only ten files, so that the lists overlap.
pub fn random_sketch(edit rng: random.Rng, lists: Size, longest: Size) -> Text {
  names = ["a", "b", "c", "d", "ee", "ff", "gg", "hhh", "iii", "jjjjj"]
  var sketch = ""
  for list in 0..lists {
    sketch += "; n{list}:"
    for _ in 0..=rng.below(longest) { sketch += " {names[rng.below(names.size)]}" }
  }

  sketch
}
