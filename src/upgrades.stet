// What can be bought for the mill.

// A plain mill has none of them.
pub data Upgrades { has_blades: Bool = false, has_cloth: Bool = false, has_rack: Bool = false }
