# peak_limiter
A sliding window's maximum, and a look-ahead limiter for podcasts that's built on it.
