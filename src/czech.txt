# The Czech alphabet, with one letter on each line.
# Letters that share a line sort as one, and their order only breaks ties.
a á
b
c
č
d ď đ
e é ě
f
g
h
ch
i í ı
j
k
l ł
m
n ň
o ó ø
p
q
r
ř
s
š
t ť
u ú ů
v
w
x
y ý
z
ž
