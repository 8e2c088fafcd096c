date,dog,result
2026-12-29,Rex,positive
2026-12-30,Olive,negative
