// A lossless coder for a stream of response-time histograms.

pub module

import ./coding/histogram

pub type Count = histogram.Count

pub type Bucket = histogram.Bucket

pub type Histogram = histogram.Histogram
pub type Entry = histogram.Entry
pub type BucketCount = histogram.BucketCount
pub type BadCount = histogram.BadCount
