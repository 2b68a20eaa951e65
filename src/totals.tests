test reliability {
  false, false, 1, 1, quarter_us      => :reliable
  false, false, 2, 2, quarter_us      => :noisy
  false, false, 40, 2, quarter_us     => :reliable
  false, false, 39, 2, quarter_us     => :noisy
  false, false, 18, 0, quarter_us - 1 => :partial
  false, false, 2, 2, quarter_us - 1  => :noisy
  true, false, 2, 2, quarter_us - 1   => :hose_failed
  false, true, 0, 0, quarter_us       => :silent
  false, true, 2, 2, quarter_us - 1   => :silent
  true, true, 2, 2, quarter_us - 1    => :hose_failed
}
