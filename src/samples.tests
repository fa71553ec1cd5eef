const joints: List<Joint> = [
  Joint { name: "Waist", kind: :revolute },
  Joint { name: "boom", kind: :prismatic },
]

test "columns are found by name, and others are ignored" {
  text = "\u{feff}X, y ,z,note,boom,waist\r\n\r\n1, 2,3,cold,50,-90\r\n"
  expect parse(text.replace(",", each(",", ";", "\t")), joints)
    == [Sample { line: 3, readings: [-90, 50], measured: vec3(1.0, 2.0, 3.0) }]
}

test "a missing column is named" {
  expect parse("waist,x,y,z\n1,2,3,4", joints) fails Invalid {
    line: none,
    message: `the header has no column "boom"`,
  }
}

test "a column that's there twice is refused" {
  expect parse("waist,boom,x,y,z,X\n1,2,3,4,5,6", joints) fails Invalid { line: 1, .. }
}

test "a damaged row is refused, with its line" {
  row = each("1,2,3,4", "1,2,3,4,5,6", "1,2,,4,5", "inf,2,3,4,5", "1,2,3,4,1e300", `1,2,3,4,"5`)
  expect parse("waist,boom,x,y,z\n1,2,3,4,5\n{row}", joints) fails Invalid { line: 3, .. }
}
