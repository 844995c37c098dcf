period,from_level,to_level,min_dry_t,max_dry_t,min_ni
2027-Q1,120,115,2000,3000,1.7
2027-Q2,110,110,2000,3000,1.65
2027-Q3,,,3000,,1.2
