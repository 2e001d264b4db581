expect allowed_above(8760, 99) == 87 and allowed_above(8760, 100) == 0
expect allowed_above(99, 99) == 0 and allowed_above(100, 99) == 1
