// A lossless coder for a stream of response-time histograms.

pub module
