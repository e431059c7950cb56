// Why a write is refused. The codes fail with it too, when they're asked for a size.

pub type WriteError =
  | too_wide(needed: Int, width: Int)
  | bad_width(Int)       // For a number of over 64 bits, use the module `wide`.
  | negative_width(Int)  // This and the next are for a gap or a big number.
  | width_over_limit(Int)
  | bad_boundary(Int)
  | wrong_size(size: Int, width: Int)  // A bit string has to fill its gap exactly.
  | gap_not_open(position: Int)
  | unfilled_gap(position: Int)
  | bad_k(Int)
  | run_too_long(run: u64)
  | no_code(symbol: Int)
  | negative_position(Int)
  | past_end(position: Int, end: Int)
  | already_released(position: Int, released_bits: Int)
  | inside_open_gap(position: Int, gap_position: Int)

WriteError is Shown {
  fn text(self) -> Text {
    match self {
      :too_wide(needed, width) =>
        "the value needs {needed.with_noun("bit", "bits")}, but its field has {width}"
      :bad_width(width) => "this call takes a width from 0 to 64, and not {width}"
      :negative_width(width) => "can't write a field of {width} bits, which is negative"
      :width_over_limit(width) => "can't write a field of {width} bits, since the limit is 2^32"
      :bad_boundary(boundary) => "a writer takes a boundary from 1 to 2^32, and not {boundary}"
      :wrong_size(size, width) =>
        "a string of {size.with_noun("bit", "bits")} can't fill a gap of {width}"
      :gap_not_open(position) =>
        "the gap at bit {position} is already filled, was dropped by a cut, or is another writer's"
      :unfilled_gap(position) => "the gap at bit {position} hasn't been filled"
      :bad_k(k) => "a code takes a k from 0 to 63, and not {k}"
      :run_too_long(run) => "the code would open with a run of {run} bits, and the limit is 2^32"
      :no_code(symbol) => "the table has no code for symbol {symbol}"
      :negative_position(position) => "can't cut to bit {position}, which is negative"
      :past_end(position, end) => "can't cut to bit {position}, which is past the end at bit {end}"
      :already_released(position, released_bits) =>
        "can't cut to bit {position}, since the first {released_bits} bits have been handed over"
      :inside_open_gap(position, gap_position) =>
        "can't cut to bit {position}, which is inside the open gap at bit {gap_position}"
    }
  }
}
