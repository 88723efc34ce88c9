// A two-sided cumulative sum (CUSUM) detector. It learns a baseline, notices small lasting shifts,
// and estimates when each began and how large it is.

pub module
