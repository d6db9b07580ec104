code,name,usual_size
1,North America,11
20,Egypt,12
211,South Sudan,12
212,Morocco,12
213,Algeria,12
216,Tunisia,11
218,Libya,12
220,Gambia,10
221,Senegal,12
222,Mauritania,11
223,Mali,11
224,Guinea,12
225,Côte d’Ivoire,13
226,Burkina Faso,11
227,Niger,11
228,Togo,11
229,Benin,13
230,Mauritius,11
231,Liberia,12
232,Sierra Leone,11
233,Ghana,12
234,Nigeria,13
235,Chad,11
236,Central African Republic,11
237,Cameroon,12
238,Cape Verde,10
239,São Tomé and Príncipe,10
240,Equatorial Guinea,12
241,Gabon,11
242,Congo,12
243,DR Congo,12
244,Angola,12
245,Guinea-Bissau,12
246,Diego Garcia,10
247,Ascension,8
248,Seychelles,10
249,Sudan,12
250,Rwanda,12
251,Ethiopia,12
252,Somalia,12
253,Djibouti,11
254,Kenya,12
255,Tanzania,12
256,Uganda,12
257,Burundi,11
258,Mozambique,12
260,Zambia,12
261,Madagascar,12
262,Réunion and Mayotte,12
263,Zimbabwe,12
264,Namibia,12
265,Malawi,12
266,Lesotho,11
267,Botswana,11
268,Eswatini,11
269,Comoros,10
27,South Africa,11
290,Saint Helena,8
291,Eritrea,10
297,Aruba,10
298,Faroe Islands,9
299,Greenland,9
30,Greece,12
31,Netherlands,11
32,Belgium,11
33,France,11
34,Spain,11
350,Gibraltar,11
351,Portugal,12
352,Luxembourg,12
353,Ireland,12
354,Iceland,10
355,Albania,12
356,Malta,11
357,Cyprus,11
358,Finland,12
359,Bulgaria,12
36,Hungary,11
370,Lithuania,11
371,Latvia,11
372,Estonia,11
373,Moldova,11
374,Armenia,11
375,Belarus,12
376,Andorra,9
377,Monaco,11
378,San Marino,11
380,Ukraine,12
381,Serbia,12
382,Montenegro,11
383,Kosovo,11
385,Croatia,12
386,Slovenia,11
387,Bosnia and Herzegovina,11
389,North Macedonia,11
39,Italy,12
40,Romania,11
41,Switzerland,11
420,Czechia,12
421,Slovakia,12
423,Liechtenstein,10
43,Austria,12
44,United Kingdom,12
45,Denmark,10
46,Sweden,11
47,Norway,10
48,Poland,11
49,Germany,13
500,Falkland Islands,8
501,Belize,10
502,Guatemala,11
503,El Salvador,11
504,Honduras,11
505,Nicaragua,11
506,Costa Rica,11
507,Panama,11
508,Saint Pierre and Miquelon,9
509,Haiti,11
51,Peru,11
52,Mexico,12
53,Cuba,10
54,Argentina,12
55,Brazil,13
56,Chile,11
57,Colombia,12
58,Venezuela,12
590,Guadeloupe,12
591,Bolivia,11
592,Guyana,10
593,Ecuador,12
594,French Guiana,12
595,Paraguay,12
596,Martinique,12
597,Suriname,10
598,Uruguay,11
599,Curaçao and Caribbean Netherlands,11
60,Malaysia,11
61,Australia,11
62,Indonesia,13
63,Philippines,12
64,New Zealand,11
65,Singapore,10
66,Thailand,11
670,Timor-Leste,11
672,Norfolk Island,9
673,Brunei,10
674,Nauru,10
675,Papua New Guinea,11
676,Tonga,10
677,Solomon Islands,10
678,Vanuatu,10
679,Fiji,10
680,Palau,10
681,Wallis and Futuna,9
682,Cook Islands,8
683,Niue,7
685,Samoa,10
686,Kiribati,11
687,New Caledonia,9
688,Tuvalu,9
689,French Polynesia,11
690,Tokelau,7
691,Micronesia,10
692,Marshall Islands,10
7,Russia and Kazakhstan,11
800,International freephone,11
81,Japan,12
82,South Korea,12
84,Vietnam,11
850,North Korea,13
852,Hong Kong,11
853,Macao,11
855,Cambodia,11
856,Laos,13
86,China,13
870,Inmarsat,12
880,Bangladesh,13
881,Satellite phones,12
882,International networks (882),13
883,International networks (883),15
886,Taiwan,12
90,Türkiye,12
91,India,12
92,Pakistan,12
93,Afghanistan,11
94,Sri Lanka,11
95,Myanmar,12
960,Maldives,10
961,Lebanon,11
962,Jordan,12
963,Syria,12
964,Iraq,13
965,Kuwait,11
966,Saudi Arabia,12
967,Yemen,12
968,Oman,11
970,Palestine,12
971,United Arab Emirates,12
972,Israel,12
973,Bahrain,11
974,Qatar,11
975,Bhutan,11
976,Mongolia,11
977,Nepal,13
98,Iran,12
992,Tajikistan,12
993,Turkmenistan,11
994,Azerbaijan,12
995,Georgia,12
996,Kyrgyzstan,12
998,Uzbekistan,12
