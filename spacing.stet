// Schedules items for repeated review at growing intervals.

pub module

import ./config

pub type Settings = config.Settings
pub type Steps = config.Steps
pub type Minutes = config.Minutes
pub type Days = config.Days
pub type UtcOffset = config.UtcOffset
pub type Hour = config.Hour
