// How finely lengths are written.
import ../rules/rounding { Precision }

pub var are_round = false
pub live precision: Precision = if @are_round { :tenths } else { :centimetres }

pub fn restore(kept: Bool) { @are_round = kept }

pub fn toggle() { @are_round = not @are_round }
