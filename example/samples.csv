length_cm,weight_kg
76.4,6.08
68.4,3.62
61.6,2.80
62.0,2.53
69.2,4.04
71.4,4.09
68.0,3.77
59.4,2.59
70.0,5.01
69.3,3.96
76.0,5.42
73.8,4.73
69.3,4.36
72.4,4.64
61.7,2.90
68.5,4.09
69.3,4.38
67.7,3.79
72.2,4.18
65.6,3.25
81.3,6.52
72.1,4.77
66.3,3.09
74.2,4.79
72.5,4.16
65.4,3.70
77.3,5.08
60.3,2.60
72.6,4.69
69.9,3.80
71.7,4.87
65.4,2.99
63.5,3.25
58.2,2.31
62.2,2.84
66.5,3.54
77.8,5.95
76.7,5.42
65.1,3.41
52.7,1.71
69.0,3.58
70.9,4.12
54.5,1.87
62.3,2.76
67.1,4.01
68.6,3.88
70.4,3.65
76.0,4.90
70.7,3.91
62.3,2.79
80.7,6.79
64.4,3.12
61.3,2.74
64.6,3.41
60.2,2.52
63.0,2.82
72.5,4.66
71.7,4.90
75.4,4.67
71.4,3.82
