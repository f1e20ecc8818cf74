// The example's files, for the tests of a program that uses this library.
pub const manual_file: [u8] = embed "examples/manual.json"
pub const household_file: [u8] = embed "examples/household.json"
pub const worksheet_file: [u8] = embed "examples/worksheet.txt"

// The second example, which has driving records.
pub const records_manual_file: [u8] = embed "examples/records/manual.json"
pub const records_household_file: [u8] = embed "examples/records/household.json"
pub const records_worksheet_file: [u8] = embed "examples/records/worksheet.txt"
