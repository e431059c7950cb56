// Reads and writes fields of any bit width, in either bit order.

pub module
