// The page's state.
import ./rules/week { Week }

pub var week = Week()
pub live cast = @week.cast
