// Keeps a pattern up to date with the design, by making each new one in a worker.
import tasks
import worker
import ./cutting/pattern { Pattern }
import ./design/design { Design }
import ./studio

// This is longer than a held key takes to repeat.
const settling_time = 200ms

// This lags behind the design while a dial is being turned.
pub var latest: Pattern? = none
pub live is_current = @latest is some(pattern) and pattern.design == studio.design

// The design that was last tried, if making its pattern panicked. There's then no pattern to show.
var failed: Design? = none
pub live has_failed = @failed == studio.design
pub live is_waiting = not @is_current and not @has_failed

task make_patterns {
  loop {
    await until @is_waiting
    @failed = none
    wanted = studio.design
    await race(() => await make_pattern(wanted), () => await move_on_from(wanted))
  }
}

fn make_pattern(wanted: Design) {
  @latest = await tasks.isolated(() => {
    await worker.run(() => Pattern(wanted)) else Pattern(wanted)
  }) catch tasks.StopReport(_) {
    @failed = wanted
    none
  }
}

// Returns once a design's pattern is no longer worth finishing. One that's begun in a drag is safe
// until that ends, and so is one that a held key has passed by, so that both still show progress.
fn move_on_from(wanted: Design) {
  await until not studio.has_draft
  loop {
    await until studio.design != wanted
    changed = studio.design
    await sleep(settling_time)
    if studio.design == changed or studio.has_draft { return }
  }
}
