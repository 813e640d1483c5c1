id,date,price,condition,area,baths,garage,seller paid
14 Alder St,2026-11-20,412000,good,1800,2,2,
9 Birch Ln,2026-10-02,389500,average,1760,2,1,6000
230 Cedar Ave,2026-08-14,441000,excellent,2010,2.5,2,0
71 Dogwood Ct,2026-07-09,352000,fair,1420,1,0,
5 Elm Rd,2026-09-25,418000,good,1900,2,2,2500
88 Fir Way,2026-10-30,245000,average,,1,1,
3 Grove Pl,2026-12-22,425000,good,1850,2,2,
