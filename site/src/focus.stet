// What the analyst is looking at.
import ./input/invented { Story }
import ./rules/framing { opening_frame }
import ./source

pub var axis = opening_frame(source.week)

pub fn open_story(story: Story) {
  source.open_story(story)
  start_over()
}

pub fn open_pasted(text: Str) {
  source.open_pasted(text)
  start_over()
}

fn start_over() { @axis = opening_frame(source.week) }

pub fn move(from: F64, to: F64, scale: F64) { @axis = @axis.moved(from, to, scale, source.days) }

pub fn zoom(scale: F64) { move(0.5, 0.5, scale) }
