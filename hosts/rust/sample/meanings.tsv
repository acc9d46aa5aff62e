dog, dogs, doggy	perro, perros
milk	leche
ice cream	helado
big	grande
more	más
want	quiero
no	no
foot	pie
pie	tarta
cat	gato
