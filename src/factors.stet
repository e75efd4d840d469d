// The price factors, which multiply each block's revenue.

pub type Factor = Decimal(4) where 0 < it <= 10
