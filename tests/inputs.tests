// Makes a reader of some given bits.

import bitio { Order, Reader }
import ./plain

// A reader only borrows its bytes, so this owns them.
pub type Input { bytes: List<u8>, size: Int, order: Order }

// The bits that are beyond lie just after the reader's end, and no read may depend on them.
pub fn Input.new(bits: [Bool], order: Order, beyond: [Bool] = []) -> Input {
  Input { bytes: plain.pack(bits + beyond, order), size: bits.size, order }
}

pub fn Input.reader(self) -> Reader { Reader.new(@bytes, @order).subreader(@size) }
