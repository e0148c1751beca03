// Says what it is for a time to fall on a pulse.
part of pulse

pub spec fn is_on_pulse(time: Fraction, pulses: Int) -> Bool {
  time.top * pulses % time.bottom == 0
}

pub spec fn fits_all(times: [Fraction], pulses: Int) -> Bool {
  pulses >= 1 and every time in times { is_on_pulse(time, pulses) }
}
