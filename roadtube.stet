// Counts road traffic from the pulses of two air hoses.
