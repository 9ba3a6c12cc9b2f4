# One fault. The weights are made up.
choice rupture [segmented: 0.7, cascade: 0.3]
choice mmax when rupture = cascade [7.5: 0.2, 7.8: 0.6, 8.1: 0.2]
