strict
# A top-down sweater with a round yoke, in nine sizes.
new XS/S/M/L/XL/2X/3X/4X/5X Harbour Sweater
stitch RLI uses 0 makes 1 right lifted increase
piece Sweater

# Steps 1 to 13
cast on 80/80/88/88/96/96/104/104/112
note Collar and yoke: join to work in the round.
round [k1, p1] to end
repeat step 3 7 times
round [k2, RLI] to end
round k to end
repeat step 6 7 times
round [k3, RLI] to end
repeat step 6 10 times
round [k4, RLI] to end
repeat step 6 12 times
round [[k2, RLI] 1/2/2/3/3/4/4/5/5 times, k8/6/6/4/4/2/2/0/0] to end
repeat step 6 12/14/16/18/20/24/26/30/32 times

# Steps 14 to 18
note Body: set the sleeves aside, and cast on for the underarms.
round k66/74/82/89/96/104/112/119/128, hold 44/46/50/54/60/64/70/76/82 as left, co8/10/10/12/12/14/14/16/16, k66/74/82/89/96/104/112/119/128, hold 44/46/50/54/60/64/70/76/82 as right, co8/10/10/12/12/14/14/16/16
repeat step 6 72 times
repeat step 3 12 times
round bo to end

# Steps 19 to 28
note Left sleeve: rejoin the yarn at the underarm.
round resume left, k to end, pu8/10/10/12/12/14/14/16/16
round k1, k2tog, k to last 3, ssk, k1
round k to end
round k to end
round k to end
repeat steps 21-24 5/7/7/10/11/14/15/19/20 times
repeat step 6 64/56/56/44/40/28/24/8/4 times
repeat step 3 12 times
round bo40/40/44/44/48/48/52/52/56

note Right sleeve: rejoin the yarn at the underarm.
round resume right, k to end, pu8/10/10/12/12/14/14/16/16
repeat steps 21-24 6/8/8/11/12/15/16/20/21 times
repeat step 6 64/56/56/44/40/28/24/8/4 times
repeat step 3 12 times
round bo40/40/44/44/48/48/52/52/56

finish
quit
