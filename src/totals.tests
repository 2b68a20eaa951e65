test reliability {
  false, 1, 1, quarter_us      => :reliable
  false, 2, 2, quarter_us      => :noisy
  false, 40, 2, quarter_us     => :reliable
  false, 39, 2, quarter_us     => :noisy
  false, 18, 0, quarter_us - 1 => :partial
  false, 2, 2, quarter_us - 1  => :noisy
  true, 2, 2, quarter_us - 1   => :hose_failed
}
