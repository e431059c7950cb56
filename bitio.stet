// Reads and writes fields of any bit width, in either bit order.
//
// A Writer appends fields and bit strings, and reserves gaps to fill in later. A Reader reads them
// back, and can peek, rewind and carve off subreaders. Both handle unary, Rice, Exp-Golomb and
// prefix codes too. For numbers of over 64 bits, see wide.stet.

pub module

import ./core/bits
import ./core/codes
import ./core/fields
import ./core/gaps
import ./core/prefix
import ./core/reader
import ./core/write_error
import ./core/writer

pub type Order = fields.Order
pub type Bits = bits.Bits

pub type Reader = reader.Reader
pub type Mark = reader.Mark
pub type ReadError = reader.ReadError

pub type Writer = writer.Writer
pub type Gap = gaps.Gap
pub type WriteError = write_error.WriteError

pub type NumberCode = codes.NumberCode
pub type SignedCode = codes.SignedCode
pub type PrefixTable = prefix.PrefixTable
pub type TableError = prefix.TableError
