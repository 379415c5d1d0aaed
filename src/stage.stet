// The whole set, and whether it's ready for the next exposure.

pub type Status = unmarked

pub type Stage {}

pub fn Stage.new() -> Stage { Stage {} }

pub fn Stage.status(self) -> Status { :unmarked }
