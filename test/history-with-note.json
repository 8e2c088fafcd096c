{"latest":{"moves":"date,dog,from,to\n2026-12-20,Rex,outside,Pen 1\n2026-12-20,Bo,outside,Pen 2\n2027-01-04,Bo,Yard,Pen 2\n2027-01-04,Bo,Pen 2,Yard\n","tests":"date,dog,result,notes\n2027-01-03,Rex,positive,\"off food\nfeverish\"\n","disease":"timing,days\ninfectious_before_positive,2\ninfectious_after_positive,10\ninfectious_from_exposure,3\ninfectious_through_exposure,7\nquarantine,14\n","date":"2027-01-05"}}
