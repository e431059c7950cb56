// The laws say nothing about a run that's refused, so these show that ordinary ones aren't.

test "the laws cover each kind of number, amid gaps and released bytes" {
  order = each(Order.all)
  value = each(
    Value.unsigned(300),
    :signed(-300),
    :big_unsigned(Nat.from_u64(300)),
    :big_signed(Integer.from_int(-300)),
  )

  // A gap doesn't know its writer, so a twin can make the one that the calls will reserve.
  var twin = Writer.new(order)
  twin.write_unsigned(0, 11)
  gap = twin.reserve(19)
  before: List<Call> = [:write(:signed(-1), 11), :reserve(19), :take_bytes]
  after: List<Call> = [:write_bit(true), :take_bytes, :fill(gap, :signed(-1)), :align(32)]

  expect number_reads_back(order, before, value, 10, after)
  expect filled_gap_reads_back(order, before, gap, value, after)
  expect number_reads_back(order, before, value, 8, after) fails :too_wide(_, 8)
  expect number_reads_back(order, before, value, 10, []) fails :unfilled_gap(11)

  bytes: List<u8> = [1, 2, 3]
  bits = try Bits.new(bytes, :lsb_first).slice(2, 21)
  expect bits_read_back(order, before, none, bits, after) succeeds
  expect bits_read_back(order, before, gap, bits, after) succeeds
}

test "the laws cover any cut that leaves the number whole" {
  order = each(Order.all)
  value = Value.unsigned(300)
  before: List<Call> = [:write(:signed(-1), 11), :reserve(19), :cut_to(8), :take_bytes]

  // The number ends at 18. The last three cuts are refused.
  after: List<Call> = [:reserve(5), :cut_to(18), :cut_to(7), :cut_to(-1), :cut_to(19)]
  expect number_reads_back(order, before, value, 10, after)
  expect number_reads_back(order, before, value, 10, [:cut_to(17)]) fails Dropped {}
}

test "the law for a closed gap covers one that's reserved again in its place" {
  expect closed_gap_stays_closed(:msb_first, [:write_bit(true)], 8, [:cut_to(1), :reserve(8)])
}

test "the law for codes covers each kind, amid gaps and released bytes" {
  order = each(Order.all)
  table = PrefixTable.of_lengths([2, 0, 1])
  coded = each(
    Coded.unsigned(70, :unary_of_ones),
    :unsigned(300, :rice(6)),
    :signed(-300, :exp_golomb(1)),
    :symbol(0, table),
  )

  var twin = Writer.new(order)
  twin.write_unsigned(0, 11)
  gap = twin.reserve(19)
  before: List<Call> = [:write(:signed(-1), 11), :reserve(19), :take_bytes]
  after: List<Call> = [:write_code(coded), :take_bytes, :fill(gap, :signed(-1))]

  expect code_reads_back(order, before, coded, after)
  expect code_reads_back(order, before, :symbol(1, table), after) fails :no_code(1)
}
