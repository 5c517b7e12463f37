// The window's width in pixels, for the few choices that CSS can't make.
pub var width = Window.size().0
pub live is_narrow = @width < 600

task follow_window {
  loop {
    await Window.wait_for(["resize"])
    @width = Window.size().0
  }
}
