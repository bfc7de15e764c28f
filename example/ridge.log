time,celsius,decibars
2026-12-01T00:00Z,3.350,1161.50
2026-12-01T01:00Z,3.353,1161.89
2026-12-01T02:00Z,3.325,1162.18
2026-12-01T03:00Z,3.309,1162.30
2026-12-01T04:00Z,3.302,1162.22
2026-12-01T05:00Z,3.324,1161.96
2026-12-01T06:00Z,3.303,1161.58
2026-12-01T07:00Z,3.295,1161.19
2026-12-01T08:00Z,3.328,1160.87
2026-12-01T09:00Z,3.327,1160.71
2026-12-01T10:00Z,3.335,1160.75
2026-12-01T11:00Z,3.306,1160.97
2026-12-01T12:00Z,3.324,1161.33
2026-12-01T13:00Z,3.323,1161.73
2026-12-01T14:00Z,3.294,1162.07
2026-12-01T15:00Z,3.335,1162.27
2026-12-01T16:00Z,3.330,1162.28
2026-12-01T17:00Z,3.372,1162.09
2026-12-01T18:00Z,3.328,1161.75
2026-12-01T19:00Z,3.321,1161.35
2026-12-01T20:00Z,3.349,1160.99
2026-12-01T21:00Z,3.328,1160.75
2026-12-01T22:00Z,3.342,1160.71
2026-12-01T23:00Z,3.317,1160.86
2026-12-02T00:00Z,3.328,1161.17
2026-12-02T01:00Z,3.344,1161.56
2026-12-02T02:00Z,3.338,1161.94
2026-12-02T03:00Z,3.326,1162.21
2026-12-02T04:00Z,3.302,1162.30
2026-12-02T05:00Z,3.333,1162.19
2026-12-02T06:00Z,3.325,1161.91
2026-12-02T07:00Z,3.338,1161.52
2026-12-02T08:00Z,3.328,1161.13
2026-12-02T09:00Z,3.346,1160.83
2026-12-02T10:00Z,3.323,1160.70
2026-12-02T11:00Z,3.328,1160.77
2026-12-02T12:00Z,3.337,1161.02
2026-12-02T13:00Z,3.302,1161.40
2026-12-02T14:00Z,3.316,1161.79
2026-12-02T15:00Z,3.314,1162.12
2026-12-02T16:00Z,3.363,1162.29
2026-12-02T17:00Z,3.322,1162.26
2026-12-02T18:00Z,3.337,1162.04
2026-12-02T19:00Z,3.336,1161.69
2026-12-02T20:00Z,3.318,1161.29
2026-12-02T21:00Z,3.293,1160.94
2026-12-02T22:00Z,3.343,1160.73
2026-12-02T23:00Z,3.316,1160.72
2026-12-03T00:00Z,3.338,1160.90
2026-12-03T01:00Z,3.298,1161.23
2026-12-03T02:00Z,3.315,1161.63
2026-12-03T03:00Z,3.349,1162.00
2026-12-03T04:00Z,3.352,1162.24
2026-12-03T05:00Z,3.298,1162.30
2026-12-03T06:00Z,3.297,1162.15
2026-12-03T07:00Z,3.323,1161.85
2026-12-03T08:00Z,3.338,1161.46
2026-12-03T09:00Z,3.327,1161.07
2026-12-03T10:00Z,3.330,1160.80
2026-12-03T11:00Z,3.304,1160.70
2026-12-03T12:00Z,3.336,1160.80
2026-12-03T13:00Z,3.346,1161.08
2026-12-03T14:00Z,3.315,1161.46
2026-12-03T15:00Z,3.295,1161.85
2026-12-03T16:00Z,3.309,1162.16
2026-12-03T17:00Z,3.339,1162.30
2026-12-03T18:00Z,3.289,1162.24
2026-12-03T19:00Z,3.322,1161.99
2026-12-03T20:00Z,3.304,1161.62
2026-12-03T21:00Z,3.321,1161.23
2026-12-03T22:00Z,3.319,1160.90
2026-12-03T23:00Z,3.324,1160.72
2026-12-04T00:00Z,3.354,1160.73
2026-12-04T01:00Z,3.332,1160.94
2026-12-04T02:00Z,3.351,1161.29
2026-12-04T03:00Z,3.321,1161.69
2026-12-04T04:00Z,3.314,1162.04
2026-12-04T05:00Z,3.331,1162.26
2026-12-04T06:00Z,3.267,1162.29
2026-12-04T07:00Z,3.323,1162.11
2026-12-04T08:00Z,3.327,1161.79
2026-12-04T09:00Z,3.299,1161.39
2026-12-04T10:00Z,3.333,1161.02
2026-12-04T11:00Z,3.313,1160.77
2026-12-04T12:00Z,3.275,1160.70
2026-12-04T13:00Z,3.320,1160.83
2026-12-04T14:00Z,3.304,1161.13
2026-12-04T15:00Z,3.313,1161.52
2026-12-04T16:00Z,3.321,1161.91
2026-12-04T17:00Z,3.349,1162.19
2026-12-04T18:00Z,3.326,1162.30
2026-12-04T19:00Z,3.323,1162.21
2026-12-04T20:00Z,3.332,1161.94
2026-12-04T21:00Z,3.288,1161.56
2026-12-04T22:00Z,3.349,1161.17
2026-12-04T23:00Z,3.302,1160.86
2026-12-05T00:00Z,3.333,1160.71
2026-12-05T01:00Z,3.301,1160.76
2026-12-05T02:00Z,3.304,1160.99
2026-12-05T03:00Z,3.316,1161.36
2026-12-05T04:00Z,3.362,1161.75
2026-12-05T05:00Z,3.338,1162.09
2026-12-05T06:00Z,3.312,1162.28
2026-12-05T07:00Z,3.318,1162.27
2026-12-05T08:00Z,3.301,1162.07
2026-12-05T09:00Z,3.323,1161.73
2026-12-05T10:00Z,3.312,1161.33
2026-12-05T11:00Z,3.338,1160.97
2026-12-05T12:00Z,3.297,1160.75
2026-12-05T13:00Z,3.317,1160.71
2026-12-05T14:00Z,3.307,1160.87
2026-12-05T15:00Z,3.309,1161.19
2026-12-05T16:00Z,3.338,1161.59
2026-12-05T17:00Z,3.326,1161.96
2026-12-05T18:00Z,3.336,1162.22
2026-12-05T19:00Z,3.348,1162.30
2026-12-05T20:00Z,3.347,1162.18
2026-12-05T21:00Z,3.296,1161.88
2026-12-05T22:00Z,3.335,1161.50
2026-12-05T23:00Z,3.289,1161.11
2026-12-06T00:00Z,3.323,1160.82
2026-12-06T01:00Z,3.362,1160.70
2026-12-06T02:00Z,3.320,1160.78
2026-12-06T03:00Z,3.316,1161.04
2026-12-06T04:00Z,3.327,1161.42
2026-12-06T05:00Z,3.324,1161.82
2026-12-06T06:00Z,3.324,1162.13
2026-12-06T07:00Z,3.309,1162.29
2026-12-06T08:00Z,3.346,1162.25
2026-12-06T09:00Z,3.342,1162.02
2026-12-06T10:00Z,3.320,1161.66
2026-12-06T11:00Z,3.330,1161.26
2026-12-06T12:00Z,3.337,1160.92
2026-12-06T13:00Z,3.345,1160.73
2026-12-06T14:00Z,3.332,1160.72
2026-12-06T15:00Z,3.338,1160.92
2026-12-06T16:00Z,3.319,1161.25
2026-12-06T17:00Z,3.302,1161.65
2026-12-06T18:00Z,3.314,1162.01
2026-12-06T19:00Z,3.344,1162.25
2026-12-06T20:00Z,3.343,1162.29
2026-12-06T21:00Z,3.327,1162.14
2026-12-06T22:00Z,3.313,1161.83
2026-12-06T23:00Z,3.330,1161.43
2026-12-07T00:00Z,3.357,1161.05
2026-12-07T01:00Z,3.351,1160.79
2026-12-07T02:00Z,3.310,1160.70
2026-12-07T03:00Z,3.323,1160.81
2026-12-07T04:00Z,3.295,1161.10
2026-12-07T05:00Z,3.301,1161.48
2026-12-07T06:00Z,3.328,1161.87
2026-12-07T07:00Z,3.324,1162.17
2026-12-07T08:00Z,3.343,1162.30
2026-12-07T09:00Z,3.349,1162.23
2026-12-07T10:00Z,3.341,1161.97
2026-12-07T11:00Z,3.350,1161.60
2026-12-07T12:00Z,3.313,1161.20
2026-12-07T13:00Z,3.301,1160.88
2026-12-07T14:00Z,3.334,1160.71
2026-12-07T15:00Z,3.377,1160.74
2026-12-07T16:00Z,3.331,1160.96
2026-12-07T17:00Z,3.301,1161.32
2026-12-07T18:00Z,3.329,1161.72
2026-12-07T19:00Z,3.352,1162.06
2026-12-07T20:00Z,3.303,1162.27
2026-12-07T21:00Z,3.340,1162.28
2026-12-07T22:00Z,3.312,1162.10
2026-12-07T23:00Z,3.349,1161.77
2026-12-08T00:00Z,3.340,1161.37
2026-12-08T01:00Z,3.330,1161.00
2026-12-08T02:00Z,3.364,1160.76
2026-12-08T03:00Z,3.316,1160.71
2026-12-08T04:00Z,3.310,1160.85
2026-12-08T05:00Z,3.361,1161.16
2026-12-08T06:00Z,3.306,1161.55
2026-12-08T07:00Z,3.368,1161.93
2026-12-08T08:00Z,3.323,1162.20
2026-12-08T09:00Z,3.303,1162.30
2026-12-08T10:00Z,3.324,1162.20
2026-12-08T11:00Z,3.326,1161.92
2026-12-08T12:00Z,3.328,1161.54
2026-12-08T13:00Z,3.320,1161.14
2026-12-08T14:00Z,3.345,1160.84
2026-12-08T15:00Z,3.277,1160.70
2026-12-08T16:00Z,3.313,1160.77
2026-12-08T17:00Z,3.319,1161.01
2026-12-08T18:00Z,3.360,1161.38
2026-12-08T19:00Z,3.284,1161.78
2026-12-08T20:00Z,3.317,1162.11
2026-12-08T21:00Z,3.301,1162.28
2026-12-08T22:00Z,3.311,1162.26
2026-12-08T23:00Z,3.337,1162.05
2026-12-09T00:00Z,3.332,1161.70
2026-12-09T01:00Z,3.353,1161.30
2026-12-09T02:00Z,3.312,1160.95
2026-12-09T03:00Z,3.329,1160.74
2026-12-09T04:00Z,3.347,1160.72
2026-12-09T05:00Z,3.342,1160.89
2026-12-09T06:00Z,3.317,1161.22
2026-12-09T07:00Z,3.346,1161.61
2026-12-09T08:00Z,3.305,1161.98
2026-12-09T09:00Z,3.360,1162.23
2026-12-09T10:00Z,3.327,1162.30
2026-12-09T11:00Z,3.322,1162.16
2026-12-09T12:00Z,3.329,1161.86
2026-12-09T13:00Z,3.341,1161.47
2026-12-09T14:00Z,3.359,1161.09
2026-12-09T15:00Z,3.321,1160.81
2026-12-09T16:00Z,3.317,1160.70
2026-12-09T17:00Z,3.336,1160.79
2026-12-09T18:00Z,3.306,1161.06
2026-12-09T19:00Z,3.290,1161.44
2026-12-09T20:00Z,3.341,1161.84
2026-12-09T21:00Z,3.316,1162.15
2026-12-09T22:00Z,3.346,1162.29
2026-12-09T23:00Z,3.303,1162.24
2026-12-10T00:00Z,3.266,1162.00
2026-12-10T01:00Z,3.330,1161.64
2026-12-10T02:00Z,3.327,1161.24
2026-12-10T03:00Z,3.356,1160.91
2026-12-10T04:00Z,3.334,1160.72
2026-12-10T05:00Z,3.330,1160.73
2026-12-10T06:00Z,3.336,1160.93
2026-12-10T07:00Z,3.317,1161.28
2026-12-10T08:00Z,3.325,1161.68
2026-12-10T09:00Z,3.297,1162.03
2026-12-10T10:00Z,3.334,1162.26
2026-12-10T11:00Z,3.308,1162.29
2026-12-10T12:00Z,3.315,1162.12
2026-12-10T13:00Z,3.338,1161.80
2026-12-10T14:00Z,3.342,1161.41
2026-12-10T15:00Z,3.304,1161.03
2026-12-10T16:00Z,3.364,1160.78
2026-12-10T17:00Z,3.312,1160.70
2026-12-10T18:00Z,3.341,1160.83
2026-12-10T19:00Z,3.343,1161.12
2026-12-10T20:00Z,3.328,1161.51
2026-12-10T21:00Z,3.327,1161.89
2026-12-10T22:00Z,3.360,1162.18
2026-12-10T23:00Z,3.342,1162.30
