CROESO I BANGOR

Mae'r cân newydd yn dda, a gwn y cân y côr hi i chi heno.
Daeth Mair o Llanelli gyda'i tad hi a'i chwaer.
