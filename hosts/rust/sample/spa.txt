a
duele
el
grande
más
me
quiero
