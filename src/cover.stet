// The share of the hours that a table has to cover, and how many that leaves above it.

// The percentage of hours that have to be on or below the table.
pub type Cover = Decimal(2) where 0 < it <= 100, "must be above 0 and at most 100"

pub spec fn is_enough(covered: Int, total: Int, cover: Cover) -> Bool {
  covered * 10_000 >= total * cover.units
}

pub fn allowed_above(total: Size, cover: Cover) -> Size {
  claim is_enough(total - result, total, cover) and not is_enough(total - result - 1, total, cover)

  total * (10_000 - cover.units) / 10_000
}
