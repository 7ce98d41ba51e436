const header = "file,size,sha256,tape,offset\n"
const sum: Text = "ab".repeat(32)

fn mistake_in(lines: Str) -> Text {
  _ = parse(header + lines) catch e { return e.message }
  "no mistake"
}

test "the rows of one file are its copies, and a repeated row counts once" {
  catalog = parse("{header}sky,5,{sum},A,0\ncel,2,{sum},A,5\nsky,5,{sum},B,9\nsky,5,{sum},A,0\n")
  expect catalog.tapes == ["A", "B"]
  expect catalog.find("sea") is none
  sky = catalog.files[catalog.find("sky") else panic("it's cataloged")]
  expect sky.copies.map(at => "{catalog.tapes[at.tape]} {at.offset}") == ["A 0", "B 9"]
}

test "the copies of a file have to agree" {
  second = each("sky,6,{sum},B,0", "sky,5,{"cd".repeat(32)},B,0")
  expect mistake_in("sky,5,{sum},A,0\n{second}")
    == "line 3: an earlier copy of sky has another size or sha256"
}

test "a file's path can't leave its shot's folder, or forge a line of the report" {
  path = each("../sky", "/sky", "bg//sky", "bg/./sky", "bg/", "", "\"a\nb\"")
  expect mistake_in("{path},5,{sum},A,0").contains("must be a relative path")
}

test "a tape's label is one name" {
  expect mistake_in("sky,5,{sum},{each("a/b", "..", ".A", "")},0").contains("must be a name")
}

test "sizes and offsets are counts of bytes" {
  number = each("-1", "1.5", "", "9223372036854775807")
  expect mistake_in("sky,{number},{sum},A,0").contains("size")
  expect mistake_in("sky,5,{sum},A,{number}").contains("offset")
}

test "a row that isn't CSV is a mistake, and not the end of the catalog" {
  expect mistake_in("sky,5,{sum},A,0\n\"sea,5,{sum},A,5\n").contains("line 3")
}

test "a name is no longer than a file system allows" {
  expect mistake_in("bg/{"a".repeat(255)},5,{sum},A,0") == "no mistake"
  expect mistake_in("bg/{"a".repeat(256)},5,{sum},A,0").contains("must be a relative path")
}

test "the vault's list may have repeated rows, blank lines and other columns" {
  var catalog = parse("{header}sky,5,{sum},A,0\nsky,5,{sum},B,0\nsky,5,{sum},C,0\n")
  catalog.mark_away(
    each("tape\nC\nA\nC", "\u{feff}tape\r\nC\r\n\r\nA\r\n\r\n", "box,tape\n1,C\n,A\n")
  )
  expect catalog.away.map(tape => "{catalog.tapes[tape]}") == ["C", "A"]
}

expect mistake_in("背景/空 1.tga,0,{sum},A,0") == "no mistake"
expect mistake_in("sky,5,abcd,A,0") == "line 2: sha256 must be 64 hex digits"
expect parse("") fails Mistake { message: "line 1: there's no column called file" }
