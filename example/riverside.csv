bib,name,gender,born,gun,chip,city
101,Ada Okafor,F,1998-02-11,35:42,35:41,Millbrook
102,Marta Reyes,F,1985-09-30,36:15,36:13,Riverside
103,June Park,F,1979-04-02,38:20,38:11,Easton
104,Lena Fischer,F,1987-05-16,40:55,40:12,Riverside
105,Priya Nair,F,1982-12-24,40:31,40:20,Easton
106,Carol Dunn,F,1980-07-19,41:02,40:20,Millbrook
107,Zoë Martin,F,1987-05-17,39:47,39:40,Riverside
108,Ruth Adler,F,1969-01-08,47:10,,Easton
109,Tess Hale,F,2001-10-05,DNF,,Riverside
110,Omar Haddad,M,1990-06-21,34:08,34:07,Easton
111,Nina Berg,F,2004-03-14,42:30,41:58,Millbrook
