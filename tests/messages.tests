import bitio { ReadError, TableError, WriteError }

test "each failure says what went wrong" {
  expect "{ReadError.too_short(1, 0)}" == "wanted 1 bit, with 0 left"
  expect "{ReadError.bad_width(65)}" == "this call takes a width from 0 to 64, and not 65"
  expect "{ReadError.negative_count(-2)}" == "can't read a count of -2, which is negative"
  expect "{ReadError.bad_boundary(0)}" == "can't align to a boundary of 0, which is less than 1"
  expect "{ReadError.mark_out_of_range(3)}" == "the mark at bit 3 is outside this reader's limits"
  expect "{ReadError.bad_k(-1)}" == "a code takes a k from 0 to 63, and not -1"
  expect "{ReadError.damaged(7)}" == "the code at bit 7 is damaged"

  expect "{WriteError.too_wide(9, 8)}" == "the value needs 9 bits, but its field has 8"
  expect "{WriteError.bad_width(-1)}" == "this call takes a width from 0 to 64, and not -1"
  expect "{WriteError.negative_width(-2)}" == "can't write a field of -2 bits, which is negative"
  expect "{WriteError.width_over_limit(5_000_000_000)}"
    == "can't write a field of 5000000000 bits, since the limit is 2^32"
  expect "{WriteError.bad_boundary(0)}" == "a writer takes a boundary from 1 to 2^32, and not 0"
  expect "{WriteError.wrong_size(8, 16)}" == "a string of 8 bits can't fill a gap of 16"
  expect "{WriteError.unfilled_gap(9)}" == "the gap at bit 9 hasn't been filled"
  expect "{WriteError.gap_not_open(9)}"
    == "the gap at bit 9 is already filled, was dropped by a cut, or is another writer's"
  expect "{WriteError.bad_k(64)}" == "a code takes a k from 0 to 63, and not 64"
  expect "{WriteError.run_too_long(5_000_000_000)}"
    == "the code would open with a run of 5000000000 bits, and the limit is 2^32"
  expect "{WriteError.no_code(5)}" == "the table has no code for symbol 5"
  expect "{WriteError.negative_position(-1)}" == "can't cut to bit -1, which is negative"
  expect "{WriteError.past_end(11, 10)}" == "can't cut to bit 11, which is past the end at bit 10"
  expect "{WriteError.already_released(7, 8)}"
    == "can't cut to bit 7, since the first 8 bits have been handed over"
  expect "{WriteError.inside_open_gap(5, 3)}"
    == "can't cut to bit 5, which is inside the open gap at bit 3"

  expect "{TableError.bad_symbol(-1)}" == "a table takes symbols from 0 to 65535, and not -1"
  expect "{TableError.bad_length(2, 33)}"
    == "a table takes lengths from 0 to 32, but symbol 2 has 33"
  expect "{TableError.repeated_symbol(4)}" == "symbol 4 is listed twice"
  expect "{TableError.too_many_codes}" == "there are more codes than their lengths have room for"
}
