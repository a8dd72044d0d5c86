bib,name,gender,born,gun,chip
1,Ada Okafor,F,1998-02-11,17:42,17:41
2,Marta Reyes,F,1985-09-30,18:15,18:13
3,Omar Haddad,M,1990-06-21,18:40,18:36
4,June Park,F,1979-04-02,19:20,19:11
