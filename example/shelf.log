time,celsius,decibars
2026-12-01T00:00Z,7.048,353.50
2026-12-01T01:00Z,7.059,353.89
2026-12-01T02:00Z,7.046,354.18
2026-12-01T03:00Z,6.991,354.30
2026-12-01T04:00Z,7.031,354.22
2026-12-01T05:00Z,7.025,353.96
2026-12-01T06:00Z,7.031,353.58
2026-12-01T07:00Z,7.002,353.19
2026-12-01T08:00Z,6.983,352.87
2026-12-01T09:00Z,7.064,352.71
2026-12-01T10:00Z,7.046,352.75
2026-12-01T11:00Z,7.028,352.97
2026-12-01T12:00Z,7.012,353.33
2026-12-01T13:00Z,7.026,353.73
2026-12-01T14:00Z,6.998,354.07
2026-12-01T15:00Z,7.042,354.27
2026-12-01T16:00Z,7.026,354.28
2026-12-01T17:00Z,7.019,354.09
2026-12-01T18:00Z,7.014,353.75
2026-12-01T19:00Z,7.021,353.35
2026-12-01T20:00Z,7.025,352.99
2026-12-01T21:00Z,7.014,352.75
2026-12-01T22:00Z,7.042,352.71
2026-12-01T23:00Z,7.027,352.86
2026-12-02T00:00Z,7.020,353.17
2026-12-02T01:00Z,7.005,353.56
2026-12-02T02:00Z,7.047,353.94
2026-12-02T03:00Z,7.048,354.21
2026-12-02T04:00Z,7.036,354.30
2026-12-02T05:00Z,6.985,354.19
2026-12-02T06:00Z,7.015,353.91
2026-12-02T07:00Z,7.042,353.52
2026-12-02T08:00Z,7.023,353.13
2026-12-02T09:00Z,7.048,352.83
2026-12-02T10:00Z,7.014,352.70
2026-12-02T11:00Z,7.038,352.77
2026-12-02T12:00Z,7.033,353.02
2026-12-02T13:00Z,6.973,353.40
2026-12-02T14:00Z,7.014,353.79
2026-12-02T15:00Z,7.018,354.12
2026-12-02T16:00Z,7.010,354.29
2026-12-02T17:00Z,7.004,354.26
2026-12-02T18:00Z,7.054,354.04
2026-12-02T19:00Z,7.020,353.69
2026-12-02T20:00Z,7.038,353.29
2026-12-02T21:00Z,6.996,352.94
2026-12-02T22:00Z,6.981,352.73
2026-12-02T23:00Z,7.013,352.72
2026-12-03T00:00Z,7.030,352.90
2026-12-03T01:00Z,7.008,353.23
2026-12-03T02:00Z,7.033,353.63
2026-12-03T03:00Z,7.038,354.00
2026-12-03T04:00Z,7.013,354.24
2026-12-03T05:00Z,7.021,354.30
2026-12-03T06:00Z,7.008,354.15
2026-12-03T07:00Z,7.044,353.85
2026-12-03T08:00Z,7.058,353.46
2026-12-03T09:00Z,7.032,353.07
2026-12-03T10:00Z,7.012,352.80
2026-12-03T11:00Z,7.008,352.70
2026-12-03T12:00Z,7.017,352.80
2026-12-03T13:00Z,7.040,353.08
2026-12-03T14:00Z,7.007,353.46
2026-12-03T15:00Z,7.052,353.85
2026-12-03T16:00Z,6.998,354.16
2026-12-03T17:00Z,7.022,354.30
2026-12-03T18:00Z,7.049,354.24
2026-12-03T19:00Z,7.058,353.99
2026-12-03T20:00Z,7.014,353.62
2026-12-03T21:00Z,7.038,353.23
2026-12-03T22:00Z,7.073,352.90
2026-12-03T23:00Z,7.046,352.72
2026-12-04T00:00Z,6.978,352.73
2026-12-04T01:00Z,7.028,352.94
2026-12-04T02:00Z,7.070,353.29
2026-12-04T03:00Z,6.999,353.69
2026-12-04T04:00Z,7.041,354.04
2026-12-04T05:00Z,6.981,354.26
2026-12-04T06:00Z,7.054,354.29
2026-12-04T07:00Z,7.005,354.11
2026-12-04T08:00Z,7.038,353.79
2026-12-04T09:00Z,7.041,353.39
2026-12-04T10:00Z,6.967,353.02
2026-12-04T11:00Z,6.994,352.77
2026-12-04T12:00Z,7.029,352.70
2026-12-04T13:00Z,6.992,352.83
2026-12-04T14:00Z,7.022,353.13
2026-12-04T15:00Z,7.003,353.52
2026-12-04T16:00Z,7.049,353.91
2026-12-04T17:00Z,7.012,354.19
2026-12-04T18:00Z,7.004,354.30
2026-12-04T19:00Z,7.035,354.21
2026-12-04T20:00Z,7.047,353.94
2026-12-04T21:00Z,7.019,353.56
2026-12-04T22:00Z,7.028,353.17
2026-12-04T23:00Z,7.032,352.86
2026-12-05T00:00Z,7.012,352.71
2026-12-05T01:00Z,6.999,352.76
2026-12-05T02:00Z,7.033,352.99
2026-12-05T03:00Z,7.015,353.36
2026-12-05T04:00Z,6.995,353.75
2026-12-05T05:00Z,7.039,354.09
2026-12-05T06:00Z,7.031,354.28
2026-12-05T07:00Z,7.025,354.27
2026-12-05T08:00Z,7.007,354.07
2026-12-05T09:00Z,7.018,353.73
2026-12-05T10:00Z,7.035,353.33
2026-12-05T11:00Z,7.032,352.97
2026-12-05T12:00Z,7.006,352.75
2026-12-05T13:00Z,7.004,352.71
2026-12-05T14:00Z,7.029,352.87
2026-12-05T15:00Z,7.026,353.19
2026-12-05T16:00Z,7.039,353.59
2026-12-05T17:00Z,6.999,353.96
2026-12-05T18:00Z,7.041,354.22
2026-12-05T19:00Z,7.058,354.30
2026-12-05T20:00Z,7.041,354.18
2026-12-05T21:00Z,7.025,353.88
2026-12-05T22:00Z,7.040,353.50
2026-12-05T23:00Z,6.997,353.11
2026-12-06T00:00Z,7.013,352.82
2026-12-06T01:00Z,7.064,352.70
2026-12-06T02:00Z,6.990,352.78
2026-12-06T03:00Z,6.999,353.04
2026-12-06T04:00Z,7.039,353.42
2026-12-06T05:00Z,7.009,353.82
2026-12-06T06:00Z,7.011,354.13
2026-12-06T07:00Z,7.000,354.29
2026-12-06T08:00Z,7.056,354.25
2026-12-06T09:00Z,7.010,354.02
2026-12-06T10:00Z,7.017,353.66
2026-12-06T11:00Z,6.986,353.26
2026-12-06T12:00Z,7.038,352.92
2026-12-06T13:00Z,7.022,352.73
2026-12-06T14:00Z,7.032,352.72
2026-12-06T15:00Z,7.054,352.92
2026-12-06T16:00Z,7.025,353.25
2026-12-06T17:00Z,6.998,353.65
2026-12-06T18:00Z,7.002,354.01
2026-12-06T19:00Z,7.024,354.25
2026-12-06T20:00Z,7.049,354.29
2026-12-06T21:00Z,6.998,354.14
2026-12-06T22:00Z,7.017,353.83
2026-12-06T23:00Z,7.019,353.43
