// What the analyst is looking at.
import ./rules/axis { Axis }
import ./source

pub live axis = Axis.over(source.days)
