time,celsius,decibars
2026-12-01T00:00Z,2.204,2323.00
2026-12-01T01:00Z,2.158,2323.39
2026-12-01T02:00Z,2.180,2323.68
2026-12-01T03:00Z,2.218,2323.80
2026-12-01T04:00Z,2.199,2323.72
2026-12-01T05:00Z,2.176,2323.46
2026-12-01T06:00Z,2.182,2323.08
2026-12-01T07:00Z,2.189,2322.69
2026-12-01T08:00Z,2.208,2322.37
2026-12-01T09:00Z,2.202,2322.21
2026-12-01T10:00Z,2.215,2322.25
2026-12-01T11:00Z,2.178,2322.47
2026-12-01T12:00Z,2.214,2322.83
2026-12-01T13:00Z,2.185,2323.23
2026-12-01T14:00Z,2.189,2323.57
2026-12-01T15:00Z,2.229,2323.77
2026-12-01T16:00Z,2.196,2323.78
2026-12-01T17:00Z,2.192,2323.59
2026-12-01T18:00Z,2.191,2323.25
2026-12-01T19:00Z,2.187,2322.85
2026-12-01T20:00Z,2.226,2322.49
2026-12-01T21:00Z,2.222,2322.25
2026-12-01T22:00Z,2.209,2322.21
2026-12-01T23:00Z,2.198,2322.36
2026-12-02T00:00Z,2.216,2322.67
2026-12-02T01:00Z,2.193,2323.06
2026-12-02T02:00Z,2.204,2323.44
2026-12-02T03:00Z,2.203,2323.71
2026-12-02T04:00Z,2.197,2323.80
2026-12-02T05:00Z,2.228,2323.69
2026-12-02T06:00Z,2.230,2323.41
2026-12-02T07:00Z,2.221,2323.02
2026-12-02T08:00Z,2.156,2322.63
2026-12-02T09:00Z,2.231,2322.33
2026-12-02T10:00Z,2.209,2322.20
2026-12-02T11:00Z,2.186,2322.27
2026-12-02T12:00Z,2.194,2322.52
2026-12-02T13:00Z,2.218,2322.90
2026-12-02T14:00Z,2.218,2323.29
2026-12-02T15:00Z,2.212,2323.62
2026-12-02T16:00Z,2.198,2323.79
2026-12-02T17:00Z,2.195,2323.76
2026-12-02T18:00Z,2.211,2323.54
2026-12-02T19:00Z,2.193,2323.19
2026-12-02T20:00Z,2.177,2322.79
2026-12-02T21:00Z,2.182,2322.44
2026-12-02T22:00Z,2.192,2322.23
2026-12-02T23:00Z,2.201,2322.22
2026-12-03T00:00Z,2.240,2322.40
2026-12-03T01:00Z,2.167,2322.73
2026-12-03T02:00Z,2.204,2323.13
2026-12-03T03:00Z,2.193,2323.50
2026-12-03T04:00Z,2.201,2323.74
2026-12-03T05:00Z,2.222,2323.80
2026-12-03T06:00Z,2.220,2323.65
2026-12-03T07:00Z,2.192,2323.35
2026-12-03T08:00Z,2.184,2322.96
2026-12-03T09:00Z,2.167,2322.57
2026-12-03T10:00Z,2.193,2322.30
2026-12-03T11:00Z,2.220,2322.20
2026-12-03T12:00Z,2.189,2322.30
2026-12-03T13:00Z,2.209,2322.58
2026-12-03T14:00Z,2.209,2322.96
2026-12-03T15:00Z,2.203,2323.35
2026-12-03T16:00Z,2.216,2323.66
2026-12-03T17:00Z,2.192,2323.80
2026-12-03T18:00Z,2.178,2323.74
2026-12-03T19:00Z,2.171,2323.49
2026-12-03T20:00Z,2.213,2323.12
2026-12-03T21:00Z,2.187,2322.73
2026-12-03T22:00Z,2.189,2322.40
2026-12-03T23:00Z,2.211,2322.22
2026-12-04T00:00Z,2.179,2322.23
2026-12-04T01:00Z,2.230,2322.44
2026-12-04T02:00Z,2.208,2322.79
2026-12-04T03:00Z,2.184,2323.19
2026-12-04T04:00Z,2.182,2323.54
2026-12-04T05:00Z,2.216,2323.76
2026-12-04T06:00Z,2.171,2323.79
2026-12-04T07:00Z,2.182,2323.61
2026-12-04T08:00Z,2.195,2323.29
2026-12-04T09:00Z,2.199,2322.89
2026-12-04T10:00Z,2.195,2322.52
2026-12-04T11:00Z,2.202,2322.27
2026-12-04T12:00Z,2.187,2322.20
2026-12-04T13:00Z,2.192,2322.33
2026-12-04T14:00Z,2.220,2322.63
2026-12-04T15:00Z,2.208,2323.02
2026-12-04T16:00Z,2.186,2323.41
2026-12-04T17:00Z,2.229,2323.69
2026-12-04T18:00Z,2.155,2323.80
2026-12-04T19:00Z,2.196,2323.71
2026-12-04T20:00Z,2.208,2323.44
2026-12-04T21:00Z,2.214,2323.06
2026-12-04T22:00Z,2.197,2322.67
2026-12-04T23:00Z,2.187,2322.36
2026-12-05T00:00Z,2.206,2322.21
2026-12-05T01:00Z,2.191,2322.26
2026-12-05T02:00Z,2.204,2322.49
2026-12-05T03:00Z,2.138,2322.86
2026-12-05T04:00Z,2.202,2323.25
2026-12-05T05:00Z,2.179,2323.59
2026-12-05T06:00Z,2.214,2323.78
2026-12-05T07:00Z,2.210,2323.77
2026-12-05T08:00Z,2.209,2323.57
2026-12-05T09:00Z,2.187,2323.23
2026-12-05T10:00Z,2.203,2322.83
2026-12-05T11:00Z,2.188,2322.47
2026-12-05T12:00Z,2.199,2322.25
2026-12-05T13:00Z,2.192,2322.21
2026-12-05T14:00Z,2.177,2322.37
2026-12-05T15:00Z,2.234,2322.69
2026-12-05T16:00Z,2.209,2323.09
2026-12-05T17:00Z,2.154,2323.46
2026-12-05T18:00Z,2.213,2323.72
2026-12-05T19:00Z,2.167,2323.80
2026-12-05T20:00Z,2.190,2323.68
2026-12-05T21:00Z,2.183,2323.38
2026-12-05T22:00Z,2.184,2323.00
2026-12-05T23:00Z,2.200,2322.61
2026-12-06T00:00Z,2.188,2322.32
2026-12-06T01:00Z,2.166,2322.20
2026-12-06T02:00Z,2.195,2322.28
2026-12-06T03:00Z,2.202,2322.54
2026-12-06T04:00Z,2.230,2322.92
2026-12-06T05:00Z,2.186,2323.32
2026-12-06T06:00Z,2.171,2323.63
2026-12-06T07:00Z,2.187,2323.79
2026-12-06T08:00Z,2.208,2323.75
2026-12-06T09:00Z,2.177,2323.52
2026-12-06T10:00Z,2.180,2323.16
2026-12-06T11:00Z,2.206,2322.76
2026-12-06T12:00Z,2.195,2322.42
2026-12-06T13:00Z,2.199,2322.23
2026-12-06T14:00Z,2.182,2322.22
2026-12-06T15:00Z,2.178,2322.42
2026-12-06T16:00Z,2.188,2322.75
2026-12-06T17:00Z,2.192,2323.15
2026-12-06T18:00Z,2.188,2323.51
2026-12-06T19:00Z,2.203,2323.75
2026-12-06T20:00Z,2.206,2323.79
2026-12-06T21:00Z,2.206,2323.64
2026-12-06T22:00Z,2.204,2323.33
2026-12-06T23:00Z,2.177,2322.93
2026-12-07T00:00Z,2.172,2322.55
2026-12-07T01:00Z,2.211,2322.29
2026-12-07T02:00Z,2.195,2322.20
2026-12-07T03:00Z,2.197,2322.31
2026-12-07T04:00Z,2.172,2322.60
2026-12-07T05:00Z,2.191,2322.98
2026-12-07T06:00Z,2.182,2323.37
2026-12-07T07:00Z,2.177,2323.67
2026-12-07T08:00Z,2.182,2323.80
2026-12-07T09:00Z,2.165,2323.73
2026-12-07T10:00Z,2.196,2323.47
2026-12-07T11:00Z,2.218,2323.10
2026-12-07T12:00Z,2.181,2322.70
2026-12-07T13:00Z,2.197,2322.38
2026-12-07T14:00Z,2.173,2322.21
2026-12-07T15:00Z,2.208,2322.24
2026-12-07T16:00Z,2.232,2322.46
2026-12-07T17:00Z,2.170,2322.82
2026-12-07T18:00Z,2.190,2323.22
2026-12-07T19:00Z,2.223,2323.56
2026-12-07T20:00Z,2.202,2323.77
2026-12-07T21:00Z,2.197,2323.78
2026-12-07T22:00Z,2.154,2323.60
2026-12-07T23:00Z,2.192,2323.27
2026-12-08T00:00Z,2.213,2322.87
2026-12-08T01:00Z,2.223,2322.50
2026-12-08T02:00Z,2.208,2322.26
2026-12-08T03:00Z,2.183,2322.21
2026-12-08T04:00Z,2.181,2322.35
2026-12-08T05:00Z,2.158,2322.66
2026-12-08T06:00Z,2.173,2323.05
2026-12-08T07:00Z,2.217,2323.43
2026-12-08T08:00Z,2.192,2323.70
2026-12-08T09:00Z,2.168,2323.80
2026-12-08T10:00Z,2.221,2323.70
2026-12-08T11:00Z,2.161,2323.42
2026-12-08T12:00Z,2.220,2323.04
2026-12-08T13:00Z,2.188,2322.64
2026-12-08T14:00Z,2.202,2322.34
2026-12-08T15:00Z,2.208,2322.20
2026-12-08T16:00Z,2.200,2322.27
2026-12-08T17:00Z,2.220,2322.51
2026-12-08T18:00Z,2.195,2322.88
2026-12-08T19:00Z,2.188,2323.28
2026-12-08T20:00Z,2.181,2323.61
2026-12-08T21:00Z,2.166,2323.78
2026-12-08T22:00Z,2.181,2323.76
2026-12-08T23:00Z,2.214,2323.55
