id,given,surname,born,died,age
B01,Elizabeth,Thackeray,,1843-03-27,67
B02,William,Thackeray,,1851-11-02,78
B03,John,Marsh,,1843-06-14,61
B04,John,Marsh,,1871-01-30,58
B05,Ann,Marsh,,1850-01-09,64
B06,Thomas,Cole,1790-05-05,1832-08-19,42
B07,Thomas,Gale,,1832-09-03,19
B08,Margaret,McKay,1801,1866-12,
B09,Hannah,Fell,,1799-02-21,33
B10,Samuel,O'Neill,,1812,
B11,Zoë Mary,Verrall,1888-04-01,1918-10-28,30
B12,Richard,Whitlock,,1787-07-07,71
