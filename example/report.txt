Sightings      365 used, 139 rejected
               not wholly in both frames: 2
               too near or too far: 66
               badly angled: 31
               bent: 40
Fish measured  124
Hand-weighed   60 fish, 52.7 to 81.3 cm
               measured fish outside that range: 1
Weight curve   kg = 12.358 * meters^3.089, with 7.1% scatter

Mean weight    4.239 kg (95% interval 3.996 to 4.497)
               4.129 kg before correcting for fish that didn't fit
Biomass        508,680 kg (95% interval 479,520 to 539,640)
Uncertainty    sampling 5.5%, curve 2.1%, calibration not included

Size class     Share     Fish      95% interval
under 3 kg     13.7%   16,434  10,041 to 25,351
3 to 4 kg      31.9%   38,336  28,775 to 49,157
4 to 5 kg      32.8%   39,369  29,836 to 50,116
5 to 6 kg      16.2%   19,491  12,301 to 28,982
6 kg and over   5.3%    6,370   2,593 to 13,193
Stock                 120,000
