import ./tests/helpers { compressed, noise }

// A proof says nothing about a call that a rule's `require` keeps out. This shows that real calls
// get through.
test "the rules about round trips can be run" (pattern: List<u8>, second: List<u8>) {
  first = pattern.repeat(5)
  var store = noise(first.size + second.size + 16), output = noise(first.size + second.size)
  expect comes_back(first, edit store, edit output)
  expect come_back_in_turn(first, second, edit store, edit output)

  var other = noise(output.size, seed: 2)
  expect ignores_old_contents(compressed(first), edit output, edit other)
}

test "the rules about dictionaries can be run" (input: List<u8>) {
  (sent_with, other) = (Dictionary(input), Dictionary(input + [0]))
  var store = noise(input.size + 8), output = noise(input.size), spare = noise(input.size, seed: 2)
  expect comes_back_with(sent_with, input, edit store, edit output)
  expect ignores_dictionary(compressed(input), sent_with, edit output, edit spare)
  if sent_with.id == other.id { return }

  if squeeze.dictionary_id(compressed(input, sent_with)) is some(needed) {
    expect is_never_misread(
      sent_with,
      other,
      input,
      edit store,
      edit output,
    ) fails DictionaryNeeded { id: needed }
  } else {
    expect is_never_misread(sent_with, other, input, edit store, edit output)
  }
}

test "the rules about small buffers can be run" (pattern: List<u8>, slot_size: u8) {
  input = pattern.repeat(5)
  var roomy = noise(input.size + 8), slot = noise(slot_size, seed: 2)
  expect fits_or_is_refused(input, edit roomy, edit slot)
  expect fits_or_is_refused_with(Dictionary(pattern), input, edit roomy, edit slot)
}
