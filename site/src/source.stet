// The flights that are open, and what's worked out from them.
import ./input/invented { invent_week }
import ./rules/lanes { lanes_of }
import ./rules/totals { whole_days }
import ./rules/week { Turns, Week }

pub live week = Week(invent_week(:fog), Turns {})
pub live days = whole_days(@week)
pub live lanes = lanes_of(@week)
