{"latest":{"moves":"date,dog,from,to\n2026-12-14,Rex,outside,Pen 1\n2026-12-14,Olive,outside,Pen 2\n2026-12-15,Bella,outside,Pen 1\n2026-12-18,Milo,outside,Pen 3\n2026-12-18,Pip,outside,Pen 4\n2026-12-20,Scout,outside,Pen 5\n2026-12-28 09:00,Bella,Pen 1,Pen 3\n2026-12-29 11:30,Rex,Pen 1,Isolation\n2026-12-29 15:00,Olive,Pen 2,Pen 1\n2027-01-02 10:00,Milo,Pen 3,Pen 4\n2027-01-03,Scout,Pen 6,Pen 2\n","tests":"date,dog,result\n2026-12-29,Rex,positive\n2026-12-30,Olive,negative\n","disease":"timing,days\ninfectious_before_positive,2\ninfectious_after_positive,10\ninfectious_from_exposure,3\ninfectious_through_exposure,7\nquarantine,14\n","date":"2027-01-06"}}