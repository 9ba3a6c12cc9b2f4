# Two faults under a sedimentary basin. The weights are made up.

define fault [
  choice rupture [
    segmented: 0.7
    cascade: 0.3
  ]
  choice mmax when rupture = cascade [7.5: 0.2, 7.8: 0.6, 8.1: 0.2]
]

choice source [
  faults: 0.6 [
    use fault as north
    use fault as south
  ]
  smoothed: 0.4 [
    choice kernel [fixed: 0.5, adaptive: 0.5]
  ]
]

choice ground_motion [ASK14: 1/3, BSSA14: 1/3, CB14: 1/3]

choice basin when source = faults and not ground_motion = BSSA14 [
  shallow: 0.25
  deep: 0.75
]
