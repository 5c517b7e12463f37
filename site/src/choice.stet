// Something that can be traced: a flight, by its position in the week, or a reason or an airport.
import ./rules/culprits { Culprit }

pub type Choice = flight(Size) | group(Culprit)
