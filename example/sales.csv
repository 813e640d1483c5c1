id,date,price,condition
14 Alder St,2026-11-20,412000,good
9 Birch Ln,2026-10-02,389500,average
230 Cedar Ave,2026-08-14,441000,excellent
71 Dogwood Ct,2026-07-09,352000,fair
5 Elm Rd,2026-09-25,418000,good
88 Fir Way,2026-10-30,245000,average
3 Grove Pl,2026-12-22,425000,good
