// Dollars and cents, which add up exactly.
pub type Money = Decimal(2)
