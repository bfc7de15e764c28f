time,celsius,decibars
2026-12-01T00:00Z,2.465,1818.00
2026-12-01T01:00Z,2.476,1818.39
2026-12-01T02:00Z,2.503,1818.68
2026-12-01T03:00Z,2.462,1818.80
2026-12-01T04:00Z,2.458,1818.72
2026-12-01T05:00Z,2.422,1818.46
2026-12-01T06:00Z,2.443,1818.08
2026-12-01T07:00Z,2.492,1817.69
2026-12-01T08:00Z,2.459,1817.37
2026-12-01T09:00Z,2.445,1817.21
2026-12-01T10:00Z,2.454,1817.25
2026-12-01T11:00Z,2.410,1817.47
2026-12-01T12:00Z,2.431,1817.83
2026-12-01T13:00Z,2.422,1818.23
2026-12-01T14:00Z,2.405,1818.57
2026-12-01T15:00Z,2.463,1818.77
2026-12-01T16:00Z,2.467,1818.78
2026-12-01T17:00Z,2.445,1818.59
2026-12-01T18:00Z,2.455,1818.25
2026-12-01T19:00Z,2.428,1817.85
2026-12-01T20:00Z,2.457,1817.49
2026-12-01T21:00Z,2.463,1817.25
2026-12-01T22:00Z,2.479,1817.21
2026-12-01T23:00Z,2.479,1817.36
2026-12-02T00:00Z,2.458,1817.67
2026-12-02T01:00Z,2.446,1818.06
2026-12-02T02:00Z,2.432,1818.44
2026-12-02T03:00Z,2.436,1818.71
2026-12-02T04:00Z,2.460,1818.80
2026-12-02T05:00Z,2.459,1818.69
2026-12-02T06:00Z,2.448,1818.41
2026-12-02T07:00Z,2.481,1818.02
2026-12-02T08:00Z,2.461,1817.63
2026-12-02T09:00Z,2.448,1817.33
2026-12-02T10:00Z,2.444,1817.20
2026-12-02T11:00Z,2.450,1817.27
2026-12-02T12:00Z,2.429,1817.52
2026-12-02T13:00Z,2.428,1817.90
2026-12-02T14:00Z,2.455,1818.29
2026-12-02T15:00Z,2.436,1818.62
2026-12-02T16:00Z,2.443,1818.79
2026-12-02T17:00Z,2.472,1818.76
2026-12-02T18:00Z,2.444,1818.54
2026-12-02T19:00Z,2.474,1818.19
2026-12-02T20:00Z,2.448,1817.79
2026-12-02T21:00Z,2.478,1817.44
2026-12-02T22:00Z,2.457,1817.23
2026-12-02T23:00Z,2.413,1817.22
2026-12-03T00:00Z,2.473,1817.40
2026-12-03T01:00Z,2.444,1817.73
2026-12-03T02:00Z,2.409,1818.13
2026-12-03T03:00Z,2.450,1818.50
2026-12-03T04:00Z,2.451,1818.74
2026-12-03T05:00Z,2.422,1818.80
2026-12-03T06:00Z,2.436,1818.65
2026-12-03T07:00Z,2.459,1818.35
2026-12-03T08:00Z,2.476,1817.96
2026-12-03T09:00Z,2.471,1817.57
2026-12-03T10:00Z,2.473,1817.30
2026-12-03T11:00Z,2.470,1817.20
2026-12-03T12:00Z,2.398,1817.30
2026-12-03T13:00Z,2.434,1817.58
2026-12-03T14:00Z,2.452,1817.96
2026-12-03T15:00Z,2.394,1818.35
2026-12-03T16:00Z,2.463,1818.66
2026-12-03T17:00Z,2.466,1818.80
2026-12-03T18:00Z,2.433,1818.74
2026-12-03T19:00Z,2.440,1818.49
2026-12-03T20:00Z,2.429,1818.12
2026-12-03T21:00Z,2.448,1817.73
2026-12-03T22:00Z,2.447,1817.40
2026-12-03T23:00Z,2.448,1817.22
2026-12-04T00:00Z,2.428,1817.23
2026-12-04T01:00Z,2.456,1817.44
2026-12-04T02:00Z,2.441,1817.79
2026-12-04T03:00Z,2.467,1818.19
2026-12-04T04:00Z,2.454,1818.54
2026-12-04T05:00Z,2.418,1818.76
2026-12-04T06:00Z,2.419,1818.79
2026-12-04T07:00Z,2.449,1818.61
2026-12-04T08:00Z,2.438,1818.29
2026-12-04T09:00Z,2.457,1817.89
2026-12-04T10:00Z,2.464,1817.52
2026-12-04T11:00Z,2.448,1817.27
2026-12-04T12:00Z,2.414,1817.20
2026-12-04T13:00Z,2.424,1817.33
2026-12-04T14:00Z,2.460,1817.63
2026-12-04T15:00Z,2.427,1818.02
2026-12-04T16:00Z,2.470,1818.41
2026-12-04T17:00Z,2.446,1818.69
2026-12-04T18:00Z,2.458,1818.80
2026-12-04T19:00Z,2.430,1818.71
2026-12-04T20:00Z,2.446,1818.44
2026-12-04T21:00Z,2.389,1818.06
2026-12-04T22:00Z,2.444,1817.67
2026-12-04T23:00Z,2.460,1817.36
2026-12-05T00:00Z,2.430,1817.21
2026-12-05T01:00Z,2.431,1817.26
2026-12-05T02:00Z,2.447,1817.49
2026-12-05T03:00Z,2.449,1817.86
2026-12-05T04:00Z,2.432,1818.25
2026-12-05T05:00Z,2.462,1818.59
2026-12-05T06:00Z,2.415,1818.78
2026-12-05T07:00Z,2.470,1818.77
2026-12-05T08:00Z,2.420,1818.57
2026-12-05T09:00Z,2.432,1818.23
2026-12-05T10:00Z,2.475,1817.83
2026-12-05T11:00Z,2.428,1817.47
2026-12-05T12:00Z,2.415,1817.25
2026-12-05T13:00Z,2.450,1817.21
2026-12-05T14:00Z,2.430,1817.37
2026-12-05T15:00Z,2.426,1817.69
2026-12-05T16:00Z,2.434,1818.09
2026-12-05T17:00Z,2.433,1818.46
2026-12-05T18:00Z,2.429,1818.72
2026-12-05T19:00Z,2.428,1818.80
2026-12-05T20:00Z,2.480,1818.68
2026-12-05T21:00Z,2.435,1818.38
2026-12-05T22:00Z,2.468,1818.00
2026-12-05T23:00Z,2.420,1817.61
2026-12-06T00:00Z,2.459,1817.32
2026-12-06T01:00Z,2.423,1817.20
2026-12-06T02:00Z,2.439,1817.28
2026-12-06T03:00Z,2.461,1817.54
2026-12-06T04:00Z,2.437,1817.92
2026-12-06T05:00Z,2.409,1818.32
2026-12-06T06:00Z,2.437,1818.63
2026-12-06T07:00Z,2.445,1818.79
2026-12-06T08:00Z,2.460,1818.75
2026-12-06T09:00Z,2.428,1818.52
2026-12-06T10:00Z,2.442,1818.16
2026-12-06T11:00Z,2.449,1817.76
2026-12-06T12:00Z,2.415,1817.42
2026-12-06T13:00Z,2.446,1817.23
2026-12-06T14:00Z,2.432,1817.22
2026-12-06T15:00Z,2.457,1817.42
2026-12-06T16:00Z,2.446,1817.75
2026-12-06T17:00Z,2.445,1818.15
2026-12-06T18:00Z,2.400,1818.51
2026-12-06T19:00Z,2.446,1818.75
2026-12-06T20:00Z,2.441,1818.79
2026-12-06T21:00Z,2.429,1818.64
2026-12-06T22:00Z,2.438,1818.33
2026-12-06T23:00Z,2.423,1817.93
2026-12-07T00:00Z,2.452,1817.55
2026-12-07T01:00Z,2.461,1817.29
2026-12-07T02:00Z,2.460,1817.20
2026-12-07T03:00Z,2.438,1817.31
2026-12-07T04:00Z,2.482,1817.60
2026-12-07T05:00Z,2.465,1817.98
2026-12-07T06:00Z,2.429,1818.37
2026-12-07T07:00Z,2.445,1818.67
2026-12-07T08:00Z,2.415,1818.80
2026-12-07T09:00Z,2.446,1818.73
2026-12-07T10:00Z,2.462,1818.47
2026-12-07T11:00Z,2.473,1818.10
2026-12-07T12:00Z,2.440,1817.70
2026-12-07T13:00Z,2.412,1817.38
2026-12-07T14:00Z,2.445,1817.21
2026-12-07T15:00Z,2.475,1817.24
2026-12-07T16:00Z,2.451,1817.46
2026-12-07T17:00Z,2.474,1817.82
2026-12-07T18:00Z,2.465,1818.22
2026-12-07T19:00Z,2.479,1818.56
2026-12-07T20:00Z,2.460,1818.77
2026-12-07T21:00Z,2.435,1818.78
2026-12-07T22:00Z,2.457,1818.60
2026-12-07T23:00Z,2.499,1818.27
2026-12-08T00:00Z,2.438,1817.87
2026-12-08T01:00Z,2.411,1817.50
2026-12-08T02:00Z,2.490,1817.26
2026-12-08T03:00Z,2.456,1817.21
2026-12-08T04:00Z,2.436,1817.35
2026-12-08T05:00Z,2.436,1817.66
2026-12-08T06:00Z,2.417,1818.05
2026-12-08T07:00Z,2.462,1818.43
2026-12-08T08:00Z,2.451,1818.70
2026-12-08T09:00Z,2.435,1818.80
2026-12-08T10:00Z,2.440,1818.70
2026-12-08T11:00Z,2.440,1818.42
2026-12-08T12:00Z,2.469,1818.04
2026-12-08T13:00Z,2.444,1817.64
2026-12-08T14:00Z,2.476,1817.34
2026-12-08T15:00Z,2.431,1817.20
2026-12-08T16:00Z,2.436,1817.27
2026-12-08T17:00Z,2.438,1817.51
2026-12-08T18:00Z,2.437,1817.88
2026-12-08T19:00Z,2.446,1818.28
2026-12-08T20:00Z,2.469,1818.61
2026-12-08T21:00Z,2.472,1818.78
2026-12-08T22:00Z,2.427,1818.76
2026-12-08T23:00Z,2.474,1818.55
2026-12-09T00:00Z,2.450,1818.20
2026-12-09T01:00Z,2.480,1817.80
2026-12-09T02:00Z,2.445,1817.45
2026-12-09T03:00Z,2.431,1817.24
2026-12-09T04:00Z,2.464,1817.22
2026-12-09T05:00Z,2.461,1817.39
2026-12-09T06:00Z,2.439,1817.72
2026-12-09T07:00Z,2.449,1818.11
2026-12-09T08:00Z,2.451,1818.48
2026-12-09T09:00Z,2.454,1818.73
2026-12-09T10:00Z,2.414,1818.80
2026-12-09T11:00Z,2.424,1818.66
2026-12-09T12:00Z,2.449,1818.36
2026-12-09T13:00Z,2.453,1817.97
2026-12-09T14:00Z,2.438,1817.59
2026-12-09T15:00Z,2.413,1817.31
2026-12-09T16:00Z,2.475,1817.20
2026-12-09T17:00Z,2.442,1817.29
2026-12-09T18:00Z,2.427,1817.56
2026-12-09T19:00Z,2.480,1817.94
2026-12-09T20:00Z,2.471,1818.34
2026-12-09T21:00Z,2.469,1818.65
2026-12-09T22:00Z,2.465,1818.79
2026-12-09T23:00Z,2.459,1818.74
2026-12-10T00:00Z,2.429,1818.50
2026-12-10T01:00Z,2.449,1818.14
2026-12-10T02:00Z,2.455,1817.74
2026-12-10T03:00Z,2.461,1817.41
2026-12-10T04:00Z,2.458,1817.22
2026-12-10T05:00Z,2.428,1817.23
2026-12-10T06:00Z,2.436,1817.43
2026-12-10T07:00Z,2.441,1817.78
2026-12-10T08:00Z,2.444,1818.18
2026-12-10T09:00Z,2.431,1818.53
2026-12-10T10:00Z,2.412,1818.76
2026-12-10T11:00Z,2.424,1818.79
2026-12-10T12:00Z,2.454,1818.62
2026-12-10T13:00Z,2.448,1818.30
2026-12-10T14:00Z,2.460,1817.91
2026-12-10T15:00Z,2.410,1817.53
2026-12-10T16:00Z,2.440,1817.28
2026-12-10T17:00Z,2.466,1817.20
2026-12-10T18:00Z,2.409,1817.33
2026-12-10T19:00Z,2.426,1817.62
2026-12-10T20:00Z,2.415,1818.01
2026-12-10T21:00Z,2.472,1818.39
2026-12-10T22:00Z,2.449,1818.68
2026-12-10T23:00Z,2.437,1818.80
2026-12-11T00:00Z,2.451,1818.72
2026-12-11T01:00Z,2.446,1818.45
2026-12-11T02:00Z,2.466,1818.08
2026-12-11T03:00Z,2.471,1817.68
2026-12-11T04:00Z,2.466,1817.37
2026-12-11T05:00Z,2.455,1817.21
2026-12-11T06:00Z,2.463,1817.25
2026-12-11T07:00Z,2.464,1817.48
2026-12-11T08:00Z,2.471,1817.84
2026-12-11T09:00Z,2.411,1818.24
2026-12-11T10:00Z,2.455,1818.58
2026-12-11T11:00Z,2.450,1818.77
2026-12-11T12:00Z,2.451,1818.78
2026-12-11T13:00Z,2.443,1818.58
2026-12-11T14:00Z,2.447,1818.24
2026-12-11T15:00Z,2.458,1817.84
2026-12-11T16:00Z,2.452,1817.48
2026-12-11T17:00Z,2.451,1817.25
2026-12-11T18:00Z,2.427,1817.21
2026-12-11T19:00Z,2.423,1817.36
2026-12-11T20:00Z,2.433,1817.68
2026-12-11T21:00Z,2.412,1818.07
2026-12-11T22:00Z,2.438,1818.45
2026-12-11T23:00Z,2.431,1818.71
2026-12-12T00:00Z,2.412,1818.80
2026-12-12T01:00Z,2.409,1818.68
2026-12-12T02:00Z,2.439,1818.40
2026-12-12T03:00Z,2.436,1818.01
2026-12-12T04:00Z,2.492,1817.62
2026-12-12T05:00Z,2.465,1817.33
2026-12-12T06:00Z,2.432,1817.20
2026-12-12T07:00Z,2.438,1817.28
2026-12-12T08:00Z,2.428,1817.53
2026-12-12T09:00Z,2.432,1817.90
2026-12-12T10:00Z,2.441,1818.30
2026-12-12T11:00Z,2.447,1818.62
2026-12-12T12:00Z,2.436,1818.79
2026-12-12T13:00Z,2.465,1818.76
2026-12-12T14:00Z,2.461,1818.54
2026-12-12T15:00Z,2.487,1818.18
2026-12-12T16:00Z,2.422,1817.78
2026-12-12T17:00Z,2.462,1817.44
2026-12-12T18:00Z,2.441,1817.23
2026-12-12T19:00Z,2.416,1817.22
2026-12-12T20:00Z,2.442,1817.40
2026-12-12T21:00Z,2.415,1817.74
2026-12-12T22:00Z,2.448,1818.14
2026-12-12T23:00Z,2.503,1818.50
