// Reads the measurements: a CSV file with a column for each joint, and the columns x, y and z.
import csv
import vectors { vec3 }
import ./arm { Joint }
import ./input { Invalid }
import ./kinematics { Vector }

// One row of the file: a reading for each joint, and the tool's position in the device's frame.
pub data Sample { line: Int, readings: List<F64>, measured: Vector }

// The rules about repeats are proved for such samples, and a file can give no others.
pub spec fn is_readable(joints: [Joint], sample: Sample) -> Bool {
  sample.readings.size == joints.size and every reading in sample.readings { reading.abs() <= 1e9 }
}

data Column { name: Text, at: Size }

// Only a column that's used needs a name of its own.
fn find_column(header: csv.Reader, name: Str) -> Column {
  headings = header.row.map(cell => cell.trim().lower_ascii())
  wanted = name.lower_ascii()
  at = headings.find(wanted) else fail Invalid { message: "the header has no column \"{name}\"" }
  if headings[at + 1..].has(wanted) {
    fail Invalid { line: header.line, message: "two columns are named \"{name}\"" }
  }

  Column { name, at }
}

fn number_in(reader: csv.Reader, column: Column) -> F64 {
  claim if succeeds { result.abs() <= 1e9 }

  input.number(reader.row[column.at], column.name, reader.line)
}

// Ditto marks in a column of notes read as the quotes around one cell, which then holds all that's
// between them. That has a line break and a whole row's separators.
fn refuse_hidden_rows(cells: [Text], separator: u8, line: Int) {
  for cell in cells {
    if cell.has('\n') and cell.bytes.count(byte => byte == separator) >= cells.size - 1 {
      fail Invalid { line, message: "a quote that opens here takes in the next row" }
    }
  }
}

fn parse_rows(text: Str, joints: [Joint]) -> List<Sample> {
  claim if succeeds {
    every sample in result { is_readable(joints, sample) }
  }

  separator = csv.guess_separator(text)
  var reader = csv.reader(text, separator)
  if not reader.next() { fail Invalid { message: "the file is empty" } }

  refuse_hidden_rows(reader.row, separator, reader.line)
  width = reader.row.size
  joint_columns = joints.map(joint => find_column(reader, joint.name))
  (x, y, z) = (find_column(reader, "x"), find_column(reader, "y"), find_column(reader, "z"))

  var samples = List<Sample>()
  while reader.next() {
    if reader.row.size != width {
      message = "the header has {width} cells, but this row has {reader.row.size}"
      fail Invalid { line: reader.line, message }
    }

    refuse_hidden_rows(reader.row, separator, reader.line)
    readings = joint_columns.map(column => number_in(reader, column))
    measured = vec3(number_in(reader, x), number_in(reader, y), number_in(reader, z))
    samples.push(Sample { line: reader.line, readings, measured })
  }

  samples
}

pub fn parse(text: Str, joints: [Joint]) -> List<Sample> {
  claim if succeeds {
    every sample in result { is_readable(joints, sample) }
  }

  parse_rows(text, joints) catch csv.ParseError(problem) {
    fail Invalid { line: problem.line, message: "{problem.kind.message()}" }
  }
}
