list,prefix,destination,price,starts_in
Borealis Carrier,1,USA and Canada,0.0046,-60
Borealis Carrier,1809,Dominican Republic,0.0410,-60
Borealis Carrier,1867,Canada Northern Territories,0.1120,-60
Borealis Carrier,1876,Jamaica,0.1690,-60
Borealis Carrier,1907,USA Alaska,0.0380,-60
Borealis Carrier,234,Nigeria,0.1180,-60
Borealis Carrier,234802,Nigeria Mobile Airtel,0.0960,-60
Borealis Carrier,234803,Nigeria Mobile MTN,0.0915,-60
Borealis Carrier,234803,Nigeria Mobile MTN,0.1340,12
Borealis Carrier,234805,Nigeria Mobile Glo,0.1020,-60
Borealis Carrier,33,France,0.0039,-60
Borealis Carrier,336,France Mobile,0.0172,-60
Borealis Carrier,337,France Mobile,0.0184,-60
Borealis Carrier,41,Switzerland,0.0125,-60
Borealis Carrier,417,Switzerland Mobile,0.0740,-60
Borealis Carrier,4178,Switzerland Mobile Salt,0.2140,-60
Borealis Carrier,44,UK Fixed,0.0042,-60
Borealis Carrier,4420,UK London,0.0029,-60
Borealis Carrier,447,UK Mobile,0.0118,-60
Borealis Carrier,4470,UK Personal Numbers,0.2850,-60
Borealis Carrier,4476,UK Pagers,0.0940,-60
Borealis Carrier,447624,Isle of Man Mobile,0.1420,-60
Borealis Carrier,4487,UK Special Services,0.1180,-60
Borealis Carrier,49,Germany,0.0058,-60
Borealis Carrier,491,Germany Mobile,0.0318,-60
Borealis Carrier,4915,Germany Mobile,0.0215,-60
Borealis Carrier,4915,Germany Mobile,,38
Borealis Carrier,4916,Germany Mobile,0.0198,-60
Borealis Carrier,4917,Germany Mobile,0.0198,-60
Borealis Carrier,61,Australia,0.0092,-60
Borealis Carrier,61145,Australia Satellite,0.4300,-60
Borealis Carrier,61145,Australia Satellite,blocked,18
Borealis Carrier,614,Australia Mobile,0.0210,-60
Borealis Carrier,63,Philippines,0.1080,-60
Borealis Carrier,639,Philippines Mobile,0.1240,-60
Borealis Carrier,91,India,0.0128,-60
Meridian Transit,1,USA and Canada,0.0052,-60
Meridian Transit,1867,Canada Northern Territories,0.0985,-60
Meridian Transit,1876,Jamaica,0.1820,-60
Meridian Transit,18763,Jamaica Mobile Digicel,0.2240,-60
Meridian Transit,1907,USA Alaska,0.0064,-60
Meridian Transit,1907,USA Alaska,0.0415,21
Meridian Transit,234,Nigeria,0.1250,-60
Meridian Transit,23470,Nigeria Mobile,0.1290,-60
Meridian Transit,23480,Nigeria Mobile,0.1275,-60
Meridian Transit,33,France,0.0044,-60
Meridian Transit,336,France Mobile,0.0158,-60
Meridian Transit,337,France Mobile,0.0158,-60
Meridian Transit,41,Switzerland,0.0110,-60
Meridian Transit,4176,Switzerland Mobile Sunrise,0.1260,-60
Meridian Transit,4178,Switzerland Mobile Salt,0.1985,-60
Meridian Transit,4179,Switzerland Mobile Swisscom,0.0612,-60
Meridian Transit,44,UK Fixed,0.0051,-60
Meridian Transit,441,UK Geographic,0.0038,-60
Meridian Transit,442,UK Geographic,0.0036,-60
Meridian Transit,447,UK Mobile,0.0131,-60
Meridian Transit,4470,UK Personal Numbers,0.2310,-60
Meridian Transit,447624,Isle of Man Mobile,0.1265,-60
Meridian Transit,447797,Jersey Mobile,0.0790,-60
Meridian Transit,448,UK Non-geographic,0.0890,-60
Meridian Transit,49,Germany,0.0061,-60
Meridian Transit,491,Germany Mobile,0.0342,-60
Meridian Transit,4917,Germany Mobile,0.0189,-60
Meridian Transit,61,Australia,0.0088,-60
Meridian Transit,611,Australia Special Services,0.3850,-60
Meridian Transit,61145,Australia Satellite,blocked,-60
Meridian Transit,614,Australia Mobile,0.0235,-60
Meridian Transit,63,Philippines,0.1130,-60
Meridian Transit,63917,Philippines Mobile Globe,0.1195,-60
Meridian Transit,91,India,0.0119,-60
Meridian Transit,919,India Mobile,0.0104,-60
Kestrel Voice,234,Nigeria,0.1410,-60
Kestrel Voice,2348,Nigeria Mobile,0.1225,-60
Kestrel Voice,41,Switzerland,0.0140,-60
Kestrel Voice,417,Switzerland Mobile,0.2050,-60
Kestrel Voice,4179,Switzerland Mobile Swisscom,0.0585,-60
Kestrel Voice,44,UK Fixed,0.0047,-60
Kestrel Voice,447,UK Mobile,0.0109,-60
Kestrel Voice,447,UK Mobile,0.0124,9
Kestrel Voice,4470,UK Personal Numbers,0.3100,-60
Kestrel Voice,4476,UK Pagers,0.1100,-60
Kestrel Voice,447797,Jersey Mobile,0.0850,-60
Kestrel Voice,448,UK Non-geographic,0.0970,-60
Kestrel Voice,49,Germany,0.0055,-60
Kestrel Voice,4915,Germany Mobile,0.0335,-60
Kestrel Voice,49151,Germany Mobile Telekom,0.0164,-60
Kestrel Voice,4916,Germany Mobile,0.0225,-60
Kestrel Voice,4917,Germany Mobile,0.0225,-60
Kestrel Voice,63,Philippines,0.1010,-60
Kestrel Voice,639,Philippines Mobile,0.1310,-60
Kestrel Voice,91,India,0.0135,-60
Lumen Mobile,1,USA and Canada,0.0075,-60
Lumen Mobile,1809,Dominican Republic,0.0520,-60
Lumen Mobile,1867,Canada Northern Territories,0.1250,-60
Lumen Mobile,1876,Jamaica,0.1990,-60
Lumen Mobile,234,Nigeria,0.1450,-60
Lumen Mobile,33,France,0.0062,-60
Lumen Mobile,336,France Mobile,0.0215,-60
Lumen Mobile,337,France Mobile,0.0215,-60
Lumen Mobile,44,UK Fixed,0.0068,-60
Lumen Mobile,4420,UK London,0.0045,-60
Lumen Mobile,447,UK Mobile,0.0165,-60
Lumen Mobile,49,Germany,0.0085,-60
Lumen Mobile,491,Germany Mobile,0.0265,-60
Lumen Mobile,91,India,0.0160,-60
Harbor Calling Cards,1876,Jamaica,0.1850,-60
Harbor Calling Cards,234,Nigeria,0.1390,-60
Harbor Calling Cards,234803,Nigeria Mobile MTN,0.1040,-60
Harbor Calling Cards,234805,Nigeria Mobile Glo,0.1150,-60
Harbor Calling Cards,63,Philippines,0.1160,-60
Harbor Calling Cards,63,Philippines,0.1360,5
Harbor Calling Cards,91,India,0.0145,-60
Atlas Contact Centers,33,France,0.0070,-60
Atlas Contact Centers,336,France Mobile,0.0240,-60
Atlas Contact Centers,337,France Mobile,0.0240,-60
Atlas Contact Centers,41,Switzerland,0.0180,-60
Atlas Contact Centers,417,Switzerland Mobile,0.0890,-60
Atlas Contact Centers,44,UK Fixed,0.0075,-60
Atlas Contact Centers,447,UK Mobile,0.0190,-60
Atlas Contact Centers,4470,UK Personal Numbers,0.2900,-60
Atlas Contact Centers,4476,UK Pagers,0.1500,-60
Atlas Contact Centers,4487,UK Special Services,0.1100,-60
Atlas Contact Centers,49,Germany,0.0090,-60
Atlas Contact Centers,491,Germany Mobile,0.0290,-60
Atlas Contact Centers,61,Australia,0.0130,-60
Atlas Contact Centers,611,Australia Special Services,0.4500,-60
Atlas Contact Centers,614,Australia Mobile,0.0280,-60
