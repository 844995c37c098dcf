period,from_level,to_level,min_dry_t,max_dry_t,min_ni,max_fe,max_sio2_mgo
2027-Q1,120,115,2000,3000,1.7,24,2.1
2027-Q2,110,110,2000,3000,1.7,24,2.1
