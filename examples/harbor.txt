Palette for seed 1:
Red        #da291c  locked
Blue       #0057b8  locked
Green      #00843d  locked
Yellow     #ffc72c  locked
Orange     #ed8b00  locked
Purple     #b0389c  locked
Silver     #9aa0a6  locked
Airport    #614901  new
Harbor     #eaaee5  new
Crosstown  #0acbff  new

The minimum difference of 20.00 is met by 33 of 33 pairs of neighboring routes.

Most likely to be confused:
30.12  Purple  Harbor   share a stop
30.63  Blue    Purple   share a stop, both locked
32.10  Orange  Silver   share a stop, both locked
32.18  Green   Silver   share a stop, both locked
32.32  Green   Airport  share track

Most alike of those that never meet:
18.35  Yellow  Orange     never meet, both locked
21.79  Silver  Harbor     never meet
22.07  Silver  Crosstown  never meet
