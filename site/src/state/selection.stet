// The line that's selected. It's known by its number, which stays the same when others are erased.
import ../rules/network { Count }
import ./shown

var number: Count? = none

pub live line = shown.lines.first_where(it => it.number == @number)

pub fn select(chosen: Count?) { @number = chosen }
