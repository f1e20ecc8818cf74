// Rates a household's auto insurance by an insurer's manual.

pub module

import ./number

pub type Number = number.Number
