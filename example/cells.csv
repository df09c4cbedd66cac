sheet,cell,value,formula
Orders,A1,Team,
Orders,B1,Item,
Orders,C1,Count,
Orders,D1,Price,
Orders,E1,Total,
Orders,A2,Design,
Orders,B2,Pen,
Orders,C2,10,
Orders,D2,1.15,"=VLOOKUP(B2,Items!$A:$B,2,FALSE)"
Orders,E2,11.50,=C2*D2
Orders,A3,Sales,
Orders,B3,Toner,
Orders,C3,2,
Orders,D3,42.00,"=VLOOKUP(B3,Items!$A:$B,2,FALSE)"
Orders,E3,80.00,
Orders,A4,Design,
Orders,B4,Toner,
Orders,C4,1,
Orders,D4,42.00,"=VLOOKUP(B4,Items!$A:$B,2,FALSE)"
Orders,E4,42.00,=C4*D4
Items,A1,Item,
Items,B1,Price,
Items,A2,Pen,
Items,B2,1.15,
Items,A3,Toner,
Items,B3,42.00,
Teams,A1,Team,
Teams,B1,Budget,
Teams,C1,Spent,
Teams,D1,Left,
Teams,A2,Design,
Teams,B2,100,
Teams,C2,53.50,"=SUMIF(Orders!$A:$A,A2,Orders!$E:$E)"
Teams,D2,46.50,=B2-C2
Teams,A3,Sales,
Teams,B3,100,
Teams,C3,80.00,"=SUMIF(Orders!$A:$A,A3,Orders!$E:$E)"
Teams,D3,16.00,=B3-C3
