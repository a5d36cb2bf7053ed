strict
# A top-down raglan in nine sizes. Its increase round is written once.
new XS/S/M/L/XL/2X/3X/4X/5X Quayside Raglan
piece Sweater

# Steps 1 to 9. The sections are the back, a sleeve, the front and the other sleeve.
cast on 80/80/88/88/96/96/104/104/112
note Collar: join to work in the round.
round [k1, p1] to end
repeat step 3 7 times
note Yoke: the last marker is at the end of the round.
round k30/30/34/34/38/38/42/42/46, place marker, k10, place marker, k30/30/34/34/38/38/42/42/46, place marker, k10, place marker
round kfb, k to 1 before marker, kfb, slip marker, kfb, k to 1 before marker, kfb, slip marker, kfb, k to 1 before marker, kfb, slip marker, kfb, k to 1 before marker, kfb, slip marker
round k to end
repeat steps 7-8 17/20/22/25/27/31/33/37/39 times

# Steps 10 to 14
note Body: set the sleeves aside, and cast on for the underarms.
round k to marker, remove marker, hold to marker as left, remove marker, co8/10/10/12/12/14/14/16/16, k to marker, remove marker, hold to marker as right, remove marker, co8/10/10/12/12/14/14/16/16
repeat step 8 72 times
repeat step 3 12 times
round bo to end

# Steps 15 to 24
note Left sleeve: rejoin the yarn at the underarm.
round resume left, k to end, pu8/10/10/12/12/14/14/16/16
round k1, k2tog, k to last 3, ssk, k1
round k to end
round k to end
round k to end
repeat steps 17-20 6/9/9/12/12/15/15/19/19 times
repeat step 8 60/48/48/36/36/24/24/8/8 times
repeat step 3 12 times
round bo to end

note Right sleeve: rejoin the yarn at the underarm.
round resume right, k to end, pu8/10/10/12/12/14/14/16/16
repeat steps 17-20 7/10/10/13/13/16/16/20/20 times
repeat step 8 60/48/48/36/36/24/24/8/8 times
repeat step 3 12 times
round bo to end

finish
quit
