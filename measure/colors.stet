// The drops and colors that the tests and measurements share. A color has an amount for each ink.
import ../drops { solid }

pub const usual_drops: List<u16> = [16_000, 36_000, solid]

// One 8-bit level.
pub const level = 257

// The amount that's this percentage of solid.
pub fn percent(share: Int) -> Int { solid * share / 100 }

pub fn from_amounts(amounts: [Int]) -> List<u16> { amounts.map(amount => u16(amount)) }

pub fn from_percents(percents: [Int]) -> List<u16> { percents.map(share => u16(percent(share))) }

pub fn from_levels(levels: [Int]) -> List<u16> { levels.map(count => u16(level * count)) }

pub fn total(color: [u16]) -> Int { color.sum(amount => Int(amount)) }
