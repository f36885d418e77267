// The lemmas behind a Writer's claims.

part of writer

// The bits that a Writer puts are those that a Reader gets.
pub proof fn bits_are_the_readers(window: Window, value: Int, count: Int, from: Int) {
  require from >= 0
  decreases count - from

  claim window.after(bits_of(value, count, from)) == window.after_bits(value, count, from)

  if from < count { bits_are_the_readers(window, value, count, from + 1) }
}
