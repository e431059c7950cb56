// Compares a read of any kind of code with the plain version, for the generated tests.

import bitio { PrefixTable, ReadError, Reader }
import ./drawn { AnyK }
import ./plain_codes { Answer }

pub type CodeRead =
  | unary(is_of_ones: Bool)
  | number(k: AnyK, is_rice: Bool)
  | signed(k: AnyK, is_rice: Bool)
  | symbol

// Peeks at a code and then reads it, and returns how many bits the plain version says that takes.
pub fn check_code_read(
  edit reader: Reader,
  call: CodeRead,
  unread: [Bool],
  table_pairs: [(Int, Int)],
) -> Int {
  order = reader.order()
  (peeked, got, expected) = match call {
    :unary(is_of_ones) => {
      code = drawn.unary_code(is_of_ones)
      (
        answer(() => reader.peek_code(code)),
        answer(() => reader.read_code(code)),
        plain_codes.read_number(unread, code, order),
      )
    }
    :number(k, is_rice) => {
      code = drawn.number_code(k, is_rice)
      (
        answer(() => reader.peek_code(code)),
        answer(() => reader.read_code(code)),
        plain_codes.read_number(unread, code, order),
      )
    }
    :signed(k, is_rice) => {
      code = drawn.signed_code(k, is_rice)
      (
        answer(() => reader.peek_signed_code(code)),
        answer(() => reader.read_signed_code(code)),
        plain_codes.read_signed(unread, code, order),
      )
    }
    :symbol => {
      table = PrefixTable.of_pairs(table_pairs)
      codes = plain_codes.table(table_pairs) else panic("the table should have been refused")
      (
        answer(() => reader.peek_symbol(table)),
        answer(() => reader.read_symbol(table)),
        plain_codes.read_symbol(unread, codes),
      )
    }
  }

  expect peeked == got and got == expected.answer
  expected.size
}

fn answer(call: fn() -> i128 fails ReadError) -> Answer {
  :found(call()) catch e {
    match e {
      :too_short(_, _) => :too_short
      :damaged(_) => :damaged
      :bad_k(_) => :bad_k
      else => panic("a code can't fail with: {e}")
    }
  }
}
