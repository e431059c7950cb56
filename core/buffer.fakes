// Returns an empty buffer that's far into a stream, for a test that couldn't write so much.
pub fn after_freeing(freed_bytes: Size, order: Order) -> Buffer {
  Buffer { ..Buffer.new(order), freed_bytes }
}
