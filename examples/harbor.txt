Palette for seed 1:
Red        #da291c  locked
Blue       #0057b8  locked
Green      #00843d  locked
Yellow     #ffc72c  locked
Orange     #ed8b00  locked
Purple     #b0389c  locked
Silver     #9aa0a6  locked
Airport    #fa9eb3  new
Harbor     #06cbff  new
Crosstown  #01e480  new

The minimum difference of 20.00 is met by 33 of 33 pairs of neighboring routes.

Most likely to be confused:
26.33  Silver  Airport    share a stop
27.33  Green   Crosstown  cross
30.63  Blue    Purple     share a stop, both locked
30.64  Purple  Airport    share a stop
31.49  Red     Airport    share a stop

Most alike of those that never meet:
18.35  Yellow  Orange  never meet, both locked
22.08  Silver  Harbor  never meet
29.01  Red     Orange  never meet, both locked
