import random

data Pair { shot: Name, file: FilePath }
Pair is csv.Csv

// The rows that were accepted, and then any mistake.
fn reading_of(text: Str) -> List<Text> {
  var seen = List<Text>()
  each_row<Pair>(text, row => seen.push("{row.shot} {row.file}")) catch e { seen.push(e.message) }
  seen
}

test "an empty row of any width counts just as a blank line does" (seed: u32) {
  var rng = random.new(seed)
  sound = ["c1,sky,", "c2,sea,retake", "c3,ren,\"one\n,,\ntwo\""]
  mistaken = [",,retake", " ,,", "c1,sky", "c1,sky,,", ",,,x", "c1,\"sky"]
  ending = ["\n", "\r\n"][rng.below(2)]
  var with_empty = "shot,file,note", with_blank = "shot,file,note"
  for _ in 0..rng.below(8) {
    if rng.below(2) == 0 {
      with_empty += ending
        + List.filled_by(1 + rng.below(5), _ => "\"\"".repeat(rng.below(2))).join(",")
      with_blank += ending
    } else {
      row = if rng.below(4) == 0 {
        mistaken[rng.below(mistaken.size)]
      } else {
        sound[rng.below(sound.size)]
      }

      with_empty += ending + row
      with_blank += ending + row
      if row == "c1,\"sky" { break }  // The rest would be inside its quotes.
    }
  }

  expect reading_of(with_empty) == reading_of(with_blank)
}

test "a row with anything in it has to be as wide as the header" {
  expect reading_of("shot,file\n,\n{each("c1", "c1,sky,", ",,x")}\n")
    == ["a row has a different number of cells than the header, on line 3"]
}

test "a mistake has its true line number, after empty rows and cells of several lines" {
  row = each(",sky,", "c1,s\"ky,", "c1,\"sky,")
  expect reading_of("shot,file,note\n,,\n\nc1,sky,\"a\nb\"\n,\n{row}\n")[1].contains("on line 7")
}

expect reading_of(",\nshot,file\nc1,sky\n") == ["line 1: there's no column called shot"]
expect reading_of("shot,file,note\nc1,sky,{"x".repeat(2 << 20)}") == ["c1 sky"]
