# bitio

A Stet package that reads and writes fields of any bit width, in either bit order.
