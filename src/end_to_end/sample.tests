// One judging of four jars, which the tests of a record share.

// The command line that judges the file "entries", and keeps its record in the file "sheet".
pub const taste_with_record = "taste entries --record sheet"

pub const entries_text = "Damson\r\n\r\n  Quince\r\nMarrow\r\nGooseberry\r\n"

// The record of those entries, before any verdict.
pub const record_heading = """
  Jam judge record
  jars: 4
  jar 1: Damson
  jar 2: Quince
  jar 3: Marrow
  jar 4: Gooseberry

  """

// These finish the judging.
pub const five_answers: List<Text> = ["b\n", "a\n", "a\n", "a\n", "b\n"]

// What the first two of those answers add to the record.
pub const two_verdict_lines = "tasting 1: jar 2 beat jar 1\ntasting 2: jar 3 beat jar 4\n"
