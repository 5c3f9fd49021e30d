// The haul under the pointer, by its number. The list and the drawings all pick it out.

pub var number: Int? = none

pub fn shine_on(number: Int) { @number = number }

pub fn clear() { @number = none }
