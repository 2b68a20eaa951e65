test reliability {
  false, 0, 1, quarter_us     => :reliable
  false, 0, 2, quarter_us     => :noisy
  false, 9, 2, quarter_us     => :reliable
  false, 8, 2, quarter_us     => :noisy
  false, 9, 0, quarter_us - 1 => :partial
  false, 0, 2, quarter_us - 1 => :noisy
  true, 0, 2, quarter_us - 1  => :hose_failed
}
