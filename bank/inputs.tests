// A reading with the very bits of `missing` is still a reading, to be rejected.
expect word_of(F64.from_bits(missing)) != missing
