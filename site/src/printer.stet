// The fax machine's line. No move is taken while it's busy, so a double click can't cost two days.

// About as long as a sheet takes to come out of the machine.
const printing_time = 700ms

pub live is_busy = hold_line.running

pub action hold_line() {
  restart if running

  await sleep(printing_time)
}

pub fn free_line() { hold_line.stop() }
