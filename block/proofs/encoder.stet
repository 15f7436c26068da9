// Ties what the encoder has written to the format, in terms of its cursor and its gap.

part of encoder

// Whether what's on the two sides of the gap decodes to all of the input before the current run.
spec fn is_written(
  input: [u8],
  dictionary: read Dictionary?,
  cursor: Cursor,
  body: [u8],
  gap: Gap,
) -> Bool {
  writer.has_written(
    bytes_of(dictionary),
    cursor.uses_dictionary,
    body,
    gap,
    input,
    cursor.run_start,
  )
}

// The current run and its repeat can be added to that.
proof fn repeat_follows(
  input: [u8],
  dictionary: read Dictionary?,
  cursor: Cursor,
  body: [u8],
  gap: Gap,
  repeat: Repeat,
) {
  require is_written(input, dictionary, cursor, body, gap), input.size <= max_input_size
  require is_repeat(input, dictionary, cursor.run_start, repeat)

  spec run = input[cursor.run_start..repeat.start]
  spec copy_size = repeat.end - repeat.start
  claim format.is_written(
    bytes_of(dictionary),
    cursor.uses_dictionary or repeat.distance > repeat.start,
    body[..gap.start] + (format.varint_of(run.size) + run + format.varint_of(copy_size - 4)),
    format.record_of(run.size, copy_size, repeat.distance) + body[gap.end..],
    input,
    repeat.end,
  )

  format.one_more_written(
    bytes_of(dictionary),
    cursor.uses_dictionary,
    body[..gap.start],
    body[gap.end..],
    input,
    cursor.run_start,
    repeat.start,
    repeat.end,
    repeat.distance,
  )
}

// Or else the rest of the input can be added, as literals.
proof fn literals_follow(
  input: [u8],
  dictionary: read Dictionary?,
  cursor: Cursor,
  body: [u8],
  gap: Gap,
) {
  require cursor.run_start <= input.size, is_written(input, dictionary, cursor, body, gap)

  spec literals = body[..gap.start] + input[cursor.run_start..]
  spec records = body[gap.end..]
  claim records.size % 3 == 0
  claim format.gives_all(bytes_of(dictionary), cursor.uses_dictionary, literals, records, input)

  format.last_literals(
    bytes_of(dictionary),
    cursor.uses_dictionary,
    body[..gap.start],
    records,
    input,
    cursor.run_start,
  )
}
