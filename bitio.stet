// Reads and writes fields of any bit width, in either bit order.

pub module

import ./core/fields
import ./core/reader

pub type Order = fields.Order

pub type Reader = reader.Reader
pub type ReadError = reader.ReadError
