// Decodes, encodes and redacts notes that record a 128-bit vector register and its lanes.

pub module

must be proved
must not panic
