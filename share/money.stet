// Money is exact, to the cent.
pub type Money = Decimal(2)

// The ISO code of the one currency that the paper pays in.
pub const currency = "USD"
