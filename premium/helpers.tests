// Helpers that the library's tests share.
import ./number { Number }

pub fn num(text: Str) -> Number { Number.read(text) else panic("a test's number is mistyped") }
