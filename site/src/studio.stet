// The page's state: the design that's being edited, and the pattern that was last made from it.
import worker
import ./cutting/pattern { Pattern }
import ./design/frame { Frame }
import ./design/gallery { Example }

pub var design = Example.morning.design()

// This lags behind the design while a dial is being turned.
pub var pattern: Pattern? = none
pub live is_current = @pattern is some(pattern) and pattern.design == @design

// Each pattern is finished before the next is begun, so that a long drag still shows progress.
task make_patterns {
  loop {
    await until not @is_current
    wanted = @design
    @pattern = await worker.run(() => Pattern(wanted)) else Pattern(wanted)
  }
}

pub fn open(example: Example) { @design = example.design() }

pub fn set_frame(frame: Frame) { @design.frame = frame }
