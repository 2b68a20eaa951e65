const no_fault = Faults { has_outage: false, has_silence: false }
const outage = Faults { ..no_fault, has_outage: true }
const silence = Faults { ..no_fault, has_silence: true }
const both_faults = Faults { has_outage: true, has_silence: true }

// The numbers are the quarter's pulses, the doubtful ones among them, and the time that it covers.
test reliability {
  no_fault, 1, 1, quarter_us        => :reliable
  no_fault, 2, 2, quarter_us        => :noisy
  no_fault, 40, 2, quarter_us       => :reliable
  no_fault, 39, 2, quarter_us       => :noisy
  no_fault, 18, 0, quarter_us - 1   => :partial
  no_fault, 2, 2, quarter_us - 1    => :noisy
  outage, 2, 2, quarter_us - 1      => :hose_failed
  silence, 0, 0, quarter_us         => :silent
  silence, 2, 2, quarter_us - 1     => :silent
  both_faults, 2, 2, quarter_us - 1 => :hose_failed
}
