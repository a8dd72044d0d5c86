Riverside 10K, 2027-05-16: 10 finishers

Overall Women: 2 places by gun time
  1st  35:42  #101  Ada Okafor
  2nd  36:15  #102  Marta Reyes

Masters Women: 1 place by gun time
    -  36:15  #102  Marta Reyes  gives up 1st to keep 2nd in Overall Women (one award, line 27)
  1st  38:20  #103  June Park    passed down: moves up from 2nd

Women 0-39: 2 places by chip time
    -  35:41  #101  Ada Okafor  gives up 1st to keep 1st in Overall Women (one award, line 27)
  1st  39:40  #107  Zoë Martin  passed down: moves up from 2nd
  2nd  41:58  #111  Nina Berg   passed down: moves up from 3rd

Women 40-49: 2 places by chip time
    -  36:13  #102  Marta Reyes   gives up 1st to keep 2nd in Overall Women (one award, line 27)
    -  38:11  #103  June Park     gives up 1st to keep 1st in Masters Women (one award, line 27)
  1st  40:12  #104  Lena Fischer  passed down: moves up from 3rd
  2nd  40:20  #105  Priya Nair    passed down: moves up from 4th
  2nd  40:20  #106  Carol Dunn    passed down: moves up from 4th
  The tie takes 1 extra prize.

Women 50+: 2 places by chip time
  1st  47:10  #108  Ruth Adler  no chip time, so timed from the gun
  No eligible finisher is left for 1 place.

First Local: 1 place by chip time
  1st  36:13  #102  Marta Reyes
