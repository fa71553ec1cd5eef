const joints: List<Joint> = [
  Joint { name: "Waist", kind: :revolute },
  Joint { name: "boom", kind: :prismatic },
]

test "columns are found by name, and others are ignored" {
  text = "\u{feff}X, y ,z,note,boom,waist\r\n\r\n1, 2,3,cold,50,-90\r\n"
  expect parse(text.replace(",", each(",", ";", "\t")), joints)
    == [Sample { line: 3, readings: [-90, 50], measured: vec3(1.0, 2.0, 3.0) }]
}

test "a missing column is named" {
  expect parse("waist,x,y,z\n1,2,3,4", joints) fails Invalid {
    line: none,
    message: `the header has no column "boom"`,
  }
}

test "an empty file is refused" {
  expect parse(each("", "\n\n"), joints) fails Invalid { line: none, message: "the file is empty" }
}

test "a column that's there twice is refused" {
  expect parse("waist,boom,x,y,z,X\n1,2,3,4,5,6", joints) fails Invalid { line: 1, .. }
}

test "columns that are ignored may have the same name" {
  expect parse("waist,boom,x,sigma,y,sigma,z,sigma\n1,2,3,0.01,4,0.01,5,0.02", joints)
    == [Sample { line: 2, readings: [1, 2], measured: vec3(3.0, 4.0, 5.0) }]
}

test "a damaged row is refused, with its line" {
  row = each("1,2,3,4", "1,2,3,4,5,6", "1,2,,4,5", "inf,2,3,4,5", "1,2,3,4,1e300", `1,2,3,4,"5`)
  expect parse("waist,boom,x,y,z\n1,2,3,4,5\n{row}", joints) fails Invalid { line: 3, .. }
}

test "ditto marks don't make a measurement vanish" {
  text = each(
    "waist,boom,x,y,z,note\n1,2,3,4,5,\"\n6,7,8,9,10,\"\n",
    "note,waist,boom,x,y,z\n\",1,2,3,4,5\n\",6,7,8,9,10\n",
  )
  expect parse(text.replace(",", each(",", ";", "\t")), joints) fails Invalid {
    line: 2,
    message: "a quote that opens here takes in the next row",
  }
}

test "a stray quote in the header doesn't make the first measurement vanish" {
  expect parse("waist,boom,x,y,z,\"note\n1,2,3,4,5,\"\n6,7,8,9,10,cold\n", joints) fails Invalid {
    line: 1,
    message: "a quote that opens here takes in the next row",
  }
}

test "a quoted note may have several lines, or many commas" {
  text = "waist,boom,x,y,z,note\n1,2,3,4,5,\"a,b,c\nd,e,f\"\n6,7,8,9,10,\"a,b,c,d,e,f,g\"\n"
  expect parse(text, joints).map(sample => sample.line) == [2, 4]
}

// With so few values, rows often repeat.
table Cell | value: F64 {
  zero     | 0.0
  fraction | -0.1
  highest  | 1e9
}

test "every row is read, as it was written" (rows: List<([Cell; 5], Bool)>) {
  var text = "waist,boom,x,y,z\n", expected = List<Sample>()
  for (cells, is_doubled) in rows {
    [waist, boom, x, y, z] = cells.map(cell => cell.value) else panic("a row has five cells")
    for _ in 0..if is_doubled { 2 } else { 1 } {
      text.add("{waist},{boom},{x},{y},{z}\n")
      expected.push(Sample {
        line: expected.size + 2,
        readings: [waist, boom],
        measured: vec3(x, y, z),
      })
    }
  }

  expect parse(text, joints) == expected
}

table Note | text: Str {
  plain    | "cold"
  ditto    | `"`
  opening  | `"cold`
  closing  | `cold"`
  quoted   | `"cold, wet"`
}

// The first notes are the header's.
test "whatever quotes the notes have, the file is refused or every row is read" (notes: [Note; 4]) {
  is_first = each(true, false)
  var text = ""
  for at, note in notes {
    cells: Str = if at == 0 { "waist,boom,x,y,z" } else { "1,2,3,4,5" }
    text.add(if is_first { "{note.text},{cells}\n" } else { "{cells},{note.text}\n" })
  }

  read = parse(text, joints) catch _ {
    expect notes.any(note => note is :ditto | :opening | :closing)
    return
  }

  expect read.map(sample => sample.line) == [2, 3, 4]
}

table Extra | heading: Str {
  blank     | ""
  note      | "note"
  capitals  | " NOTE"
  longer    | "x2"
}

test "other columns change nothing, wherever they are" (extras: List<(Extra, u8)>) {
  var header: List<Text> = ["waist", "boom", "x", "y", "z"]
  var row: List<Text> = ["1", "2", "3", "4", "5"]
  for (extra, place) in extras {
    at = Int(place) % (header.size + 1)
    header.insert(at, extra.heading)
    row.insert(at, "9")
  }

  expect parse("{header.join(",")}\n{row.join(",")}\n", joints)
    == [Sample { line: 2, readings: [1, 2], measured: vec3(3.0, 4.0, 5.0) }]
}
