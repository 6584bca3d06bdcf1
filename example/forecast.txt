Surveys        2027-01-04: 125 fish, 3.397 kg (95% interval 3.220 to 3.584)
               2027-01-18: 16 fish, withheld
               2027-02-01: 124 fish, 4.239 kg (95% interval 3.996 to 4.497)

Forecast       2027-02-22, from 2 surveys
Mean weight    4.830 kg (95% interval 4.403 to 5.299)
Biomass        569,940 kg (95% interval 519,554 to 625,282)
Uncertainty    sampling 9.0%, curve 2.1%, calibration not included

Size class     Share     Fish
under 3 kg      5.4%    6,327
3 to 4 kg      21.2%   25,074
4 to 5 kg      32.8%   38,717
5 to 6 kg      25.9%   30,554
6 kg and over  14.7%   17,328
Stock                 118,000
