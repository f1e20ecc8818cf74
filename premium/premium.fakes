// The examples' files, for the tests of this library and of a program that uses it.
pub const manual_file: [u8] = embed "examples/manual.json"
pub const household_file: [u8] = embed "examples/household.json"
pub const worksheet_file: [u8] = embed "examples/worksheet.txt"

// The second example, which has driving records.
pub const records_manual_file: [u8] = embed "examples/records/manual.json"
pub const records_household_file: [u8] = embed "examples/records/household.json"
pub const records_worksheet_file: [u8] = embed "examples/records/worksheet.txt"

// Returns the file with each `text` changed. A bare `replace` would do nothing if the text weren't
// there, and leave a test that passes without trying what it says.
pub fn edited(file: [u8], text: Str, changed: Str) -> Text {
  if not file.contains(text) { panic("a test's file doesn't have {text}") }
  file.utf8_lossy().replace(text, changed)
}
