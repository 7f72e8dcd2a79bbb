# What a word's first letter becomes. A dot means no change.
letter  soft    nasal  aspirate  h
p       b       mh     ph        .
t       d       nh     th        .
c       g       ngh    ch        .
b       f       m      .         .
d       dd      n      .         .
g       (drop)  ng     .         .
m       f       .      .         .
ll      l       .      .         .
rh      r       .      .         .
a       .       .      .         ha
e       .       .      .         he
i       .       .      .         hi
o       .       .      .         ho
u       .       .      .         hu
w       .       .      .         hw
y       .       .      .         hy
â       .       .      .         hâ
ê       .       .      .         hê
î       .       .      .         hî
ô       .       .      .         hô
û       .       .      .         hû
ŵ       .       .      .         hŵ
ŷ       .       .      .         hŷ
