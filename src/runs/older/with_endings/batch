‚aF!iaVsunrise-inn/2027-01-08