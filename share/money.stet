// Sums of money, which are all in US dollars.

pub type Usd = Decimal(2)

pub type Reward = Usd where 1.00 <= it <= 500.00, "Name a reward from $1 to $500."
