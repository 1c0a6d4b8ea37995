// A simulated row of cinema motion seats.

pub module
