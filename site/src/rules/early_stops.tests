// The stops that tests draw their layers for. With so few, layers often share one.
pub const last_early_stop = 4
pub type EarlyStop = Int where 1 <= it <= last_early_stop
