date,dog,from,to
2026-12-14,Rex,outside,Pen 1
2026-12-14,Olive,outside,Pen 2
2026-12-15,Bella,outside,Pen 1
2026-12-18,Milo,outside,Pen 3
2026-12-18,Pip,outside,Pen 4
2026-12-20,Scout,outside,Pen 5
2026-12-28 09:00,Bella,Pen 1,Pen 3
2026-12-29 11:30,Rex,Pen 1,Isolation
2026-12-29 15:00,Olive,Pen 2,Pen 1
2027-01-02 10:00,Milo,Pen 3,Pen 4
2027-01-03,Scout,Pen 6,Pen 2
