# Wait 500 ticks for the valve, and not 100.
patch longer-timeout
  signature 4e 71 30 3c
  offset    4
  expect    00 64
  replace   01 f4

# CALIBRATOIN becomes CALIBRATION. The signature is the " OK" after it.
patch spelling
  signature 20 4f 4b
  offset    -3
  expect    4f 49
  replace   49 4f
